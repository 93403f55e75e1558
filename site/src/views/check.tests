import test_tabs { BrowserTab, css, wait }
import ../pictures { camera_on, color_in, color_of, rock }
import ../rules/dig { Dig }
import ../rules/ghost
import ../rules/notebook { Tag }
import ../rules/patches { widest_patch_in }
import ../rules/plane { Point }
import ../rules/taggings { Colors, everyone, ghosts_of, mine, tagged_rightly, the_pair }
import ../rules/wording
import ../visitor {
  choose_last_clash, click_place, go_to, open_shelf, saved_work, set_start, starts_of, text_of,
  watch_timed,
}

with test_tabs

const fits = " Your timing fits the rock, as many would."

fn listed(tab: BrowserTab) -> Text { text_of(tab, ".clashes li") }

test "the pair's clashes are counted and listed, and keep up with each move" {
  set_time_limit(120s)
  tab = watch_timed(the_pair())
  expect text_of(tab, "#fit") == "4 of 4 overlaps clash." and text_of(tab, "#untied") == ""
  expect listed(tab)
    == "25 m: yellow on red | 28 m: yellow on red | 33 m: yellow on red | 44 m: yellow on red"
  set_start(tab, :yellow, 13)
  expect text_of(tab, "#fit") == "3 of 4 overlaps clash."
  set_start(tab, :yellow, 29)
  expect text_of(tab, "#fit") == "1 of 4 overlaps clashes." and listed(tab) == "44 m: yellow on red"
  set_start(tab, :yellow, 30)
  expect text_of(tab, "#fit") == "0 of 4 overlaps clash.{fits}" and listed(tab) == ""
  tab.click("Borrowed")
  expect text_of(tab, "#fit") == ""
}

test "with everyone tagged, violet is tied to no other color, and the rows never shift" {
  set_time_limit(120s)
  tab = watch_timed(everyone())
  tab.resize(each(1140, 360), 800)
  expect text_of(tab, "#fit") == "9 of 15 overlaps clash."
  expect text_of(tab, "#untied") == "No overlap ties violet to another color."
  tab.focus("White’s start")
  row = tab.bounding_box("White’s start")
  for (tag, start) in [(Tag.red, 27), (Tag.yellow, 57), (Tag.white, 52)] {
    set_start(tab, tag, start)
  }

  expect text_of(tab, "#fit") == "0 of 15 overlaps clash.{fits}"
  expect tab.bounding_box("White’s start") == row
  set_start(tab, :white, 51)
  expect listed(tab) == "23 m: white on yellow"
}

test "a print that covers too little leaves nothing to check" {
  set_time_limit(120s)
  slab = Dig(7).slab
  expect [43, 44].map(print => slab.footfall_of(print).animal) == [3, 0]
  expect 0.0 < slab.prints[43].share_within(slab.prints[44]) < 0.15
  tab = watch_timed([(Tag.red, slab.prints_of(0)), (Tag.green, slab.prints_of(3))], shelf: 7)
  expect text_of(tab, "#fit") == "No overlaps, so there’s nothing to check."
  expect text_of(tab, "#untied") == "No overlap ties red or green to another color."
}

test "the check keeps up with tags that another tab rubs out and brings back" {
  set_time_limit(120s)
  (tab, other) = (watch_timed(the_pair()), open_shelf())
  set_start(tab, :yellow, 30)
  wait(100ms)
  for button in ["Yellow chalk", "Rub out yellow"] { other.click(button) }
  wait(100ms)
  expect text_of(tab, "#fit") == "No overlaps, so there’s nothing to check."
  set_start(tab, :red, 5)
  wait(100ms)
  other.click("Undo")
  wait(100ms)
  expect text_of(tab, "#fit") == "3 of 4 overlaps clash."
}

test "with two prints mixed up no timing fits, and once they're put right one does" {
  set_time_limit(120s)
  colors: Colors = [(:red, [173]), (:yellow, [114])]
  tab = watch_timed(colors + the_pair())
  for start in [0, 180, 30] {
    set_start(tab, :yellow, start)
    expect text_of(tab, "#fit").ends_with(
      ". No timing fits. Check your red and yellow tags, and any dotted steps between them."
    )
  }

  expect starts_of(tab) == "Red 0:00 | Yellow 0:30"
  tab.click("Study the rock")
  for (chalk, print) in [("Red chalk", 114), ("Yellow chalk", 173)] {
    tab.click(chalk)
    patch = widest_patch_in(Dig(1).slab, [print])
    click_place(tab, go_to(tab, patch), patch)
  }

  tab.click("Watch the afternoon")
  expect text_of(tab, "#fit") == "0 of 4 overlaps clash.{fits}"
}

// Whether there's a ring round print 202, in a picture that follows yellow as it steps there.
fn is_ringed(tab: BrowserTab) -> Bool {
  slab = Dig(1).slab
  print = slab.prints[202]
  walker = ghost.with_timing(ghosts_of(slab, tagged_rightly(slab, [2])), mine([]))[0].walker
  tread = walker.treads.first_where(it => it.pose == print.pose) else panic("it steps there")
  hips = walker.posture_at(tread.time)?.hips else panic("it's about")
  camera = camera_on(tab, hips.place, picture: css(".reconstruction"))
  radius = 0.6 * print.length + 4.0 / camera.scale()
  color = color_in(tab, "Your ghosts", hips.place, print.place() + Point(radius, 0.0))
  color.r > 200 and color.r > color.g + 100
}

test "choosing a clash pauses as the upper ghost steps there, and marks it until it's cleared" {
  set_time_limit(120s)
  tab = watch_timed(the_pair())
  tab.resize(each(1140, 360), 800)
  tab.click("Play")
  choose_last_clash(tab)
  expect is_ringed(tab) and tab.is_visible("Play")
  expect text_of(tab, "#clock") == "0:56" and tab.value("Follow") == "Yellow"

  for start in [40, 39] { set_start(tab, :yellow, start) }
  expect not is_ringed(tab) and not tab.is_visible("See it on the rock")
}

test "going on to the rock shows both prints, with the lens on them, and tags nothing" {
  set_time_limit(120s)
  (tab, prints) = (watch_timed(the_pair()), Dig(1).slab.prints)
  (width, height) = each((1140, 800), (360, 640), (740, 360))
  tab.resize(width, height)
  choose_last_clash(tab)
  saved = saved_work(tab)
  tab.focus("See it on the rock")
  for _ in 0..2 { tab.press("enter") }
  wait(1s)
  (name, remark) = wording.description(prints[202])
  expect text_of(tab, "#lens-note > *") == "{name} | {remark}"
  expect saved_work(tab) == saved

  box = tab.bounding_box(rock)
  camera = camera_on(tab, prints[202].place().toward(prints[187].place(), 0.5))
  expect [187, 202].all(
    print => 0.0 < box.y + camera.pixel_of(prints[print].place()).y < F64(height)
  )
  chalk = color_of(tab, camera, prints[202].pose.offset(-0.05, 0.0))
  expect chalk.r > chalk.b + 60 and chalk.g > chalk.b + 60
}
