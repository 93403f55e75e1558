import test_tabs { BrowserTab, TestColor, css, wait }
import ../pictures { color_in_lens, color_of, is_cross, is_glow, is_red, overview, rock }
import ../rules/camera { Camera, extent, top_left }
import ../rules/dig { Dig }
import ../rules/notebook { Tag }
import ../rules/patches { patch_in, widest_patch_in }
import ../rules/plane { Point }
import ../rules/print { Print, topmost }
import ../rules/taggings { hunter, red_with_mistakes }
import ../rules/uncovered
import ../visitor {
  ball_of, click_place, click_print, drag_over, go_to, open_shelf, point_to, read_report,
  show_mistakes, steps_in_a_row, store_tags, text_of,
}

with test_tabs

fn numbered(print: Size) -> Print { Dig(1).slab.prints[print] }

fn mark_in(color: TestColor) -> Text {
  if is_glow(color) { "glow" } else if is_cross(color) { "cross" } else { "none" }
}

// The mark on each of these prints, with the view where it is.
fn marks_in_view(tab: BrowserTab, camera: Camera, chosen: [Size]) -> Text {
  chosen.map(print => mark_in(color_of(tab, camera, numbered(print).place()))).join(" ")
}

// The same, going to each print in turn.
fn marks_on(tab: BrowserTab, chosen: [Size]) -> Text {
  chosen.map(print => marks_in_view(tab, go_to(tab, numbered(print).place()), [print])).join(" ")
}

fn marks_on_strip(tab: BrowserTab, chosen: [Size]) -> Text {
  wait(50ms)
  box = tab.bounding_box(overview)
  chosen
    .map(print => {
      at = numbered(print).place() - top_left
      mark_in(tab.color_at(overview, at.x / extent.x * box.width, at.y / extent.y * box.height))
    })
    .join(" ")
}

fn chalk_in_hand(tab: BrowserTab) -> Text {
  tab.attribute(css(".chalk[aria-pressed=true]"), "aria-label") else ""
}

test "two missed prints glow and a stray has a cross, and nothing else is marked" {
  set_time_limit(120s)
  tab = read_report(red_with_mistakes())
  camera = show_mistakes(tab, :red, numbered(138))
  expect chalk_in_hand(tab) == "Red chalk" and marks_in_view(tab, camera, [138, 77]) == "cross glow"
  expect marks_on_strip(tab, [138, 77, 112]) == "cross glow glow"
  expect mark_in(color_in_lens(tab)) == "none"
  point_to(tab, camera, ball_of(numbered(77)))
  wait(50ms)
  expect is_glow(color_in_lens(tab))

  // The last question has no flags, whose poles are as dark as a cross.
  tab.click("Question {Dig(1).puzzles.size}")
  prints = Dig(1).slab.prints
  var marked = Map<Size, Text>()
  for x in [9.0, 28.0, 47.0] {
    frame = go_to(tab, Point(x, 0.0))
    for index, print in prints {
      if not frame.shows(print.place(), margin: -0.1) { continue }
      pixel = frame.pixel_of(print.place())
      marked[index] = mark_in(tab.color_at(rock, pixel.x, pixel.y))
    }
  }

  expect marked.size == prints.size
  expect marked.keys().filter(print => marked.get(print) != "none").sorted() == [77, 112, 138]
}

test "a mistake that's put right loses its mark, and Undo brings it back" {
  set_time_limit(120s)
  tab = read_report(red_with_mistakes())
  _ = show_mistakes(tab, :red, numbered(138))
  click_print(tab, numbered(77))
  expect is_red(color_of(tab, go_to(tab, numbered(77).place()), numbered(77).place()))
  expect marks_on_strip(tab, [138, 77, 112]) == "cross none glow"
  tab.click("Undo")
  expect marks_on(tab, [77]) == "glow"

  for print in [77, 112, 138] { click_print(tab, numbered(print)) }
  expect marks_on(tab, [77, 112, 138]) == "none none none"
  expect marks_on_strip(tab, [77, 112, 138]) == "none none none"
  expect text_of(tab, "#legend") == "Red has no mistakes left."
  tab.click("Watch the afternoon")
  expect text_of(tab, ".report li") == "Red is the grown Spadebill: 36 of its 36 prints"
}

test "a print in the wrong color glows for its own color, and has a cross for the other" {
  set_time_limit(120s)
  slab = Dig(1).slab
  tab = read_report([(Tag.red, slab.prints_of(0) + [190]), (Tag.violet, slab.prints_of(4))])
  expect tab.texts(css(".report span")) == [
    "Red is the grown Spadebill: 36 of its 36 prints, and 1 stray",
    "Violet is the young Spadebill: 40 of its 41 prints",
  ]

  expect marks_in_view(tab, show_mistakes(tab, :violet, numbered(190)), [190]) == "glow"
  _ = go_to(tab, Point(0.0, 0.0))
  tab.click("Watch the afternoon")
  expect marks_in_view(tab, show_mistakes(tab, :red, numbered(190)), [190]) == "cross"
  expect is_red(color_in_lens(tab))
}

test "a missed hollow glows whatever is in her hand, for as long as its color has a ghost" {
  set_time_limit(120s)
  tab = read_report([(Tag.violet, Dig(1).slab.prints_of(4).filter(print => print != 154))])
  for button in ["Study the rock", "Measure", "Watch the afternoon"] { tab.click(button) }
  camera = show_mistakes(tab, :violet, numbered(154))
  expect tab.attribute("Tag", "aria-pressed") == "true" and chalk_in_hand(tab) == "Violet chalk"
  expect marks_in_view(tab, camera, [154]) == "glow"
  for (button, mark) in [
    ("Measure", "glow"),
    ("Tag", "glow"),
    ("Blue chalk", "glow"),
    ("Violet chalk", "glow"),
    ("Rub out violet", "none"),
    ("Undo", "glow"),
  ] {
    tab.click(button)
    expect marks_in_view(tab, camera, [154]) == mark and marks_on_strip(tab, [154]) == mark
  }
}

test "hiding the mistakes, or leaving, takes the marks off the rock, the strip and the lens" {
  set_time_limit(120s)
  tab = read_report(red_with_mistakes())
  point_to(tab, show_mistakes(tab, :red, numbered(138)), ball_of(numbered(77)))
  expect marks_on_strip(tab, [77, 138]) == "glow cross"
  buttons: List<Text> = each(["Hide mistakes"], ["Watch the afternoon", "Study the rock"])
  for button in buttons { tab.click(button) }
  expect marks_on_strip(tab, [77, 112, 138]) == "none none none"
  expect not is_glow(color_in_lens(tab))
  expect marks_on(tab, [77, 112, 138]) == "none none none"
}

test "nothing is marked before the true scene, or once another tab's notebook hasn't seen it" {
  set_time_limit(120s)
  tab = if each(false, true) { read_report(red_with_mistakes()) } else { open_shelf() }
  if not tab.is_visible(overview) { _ = show_mistakes(tab, :red, numbered(138)) }
  store_tags(tab, red_with_mistakes())
  wait(100ms)
  expect tab.texts("Red chalk") == ["35"] and text_of(tab, "#legend") == ""
  expect marks_on(tab, [77, 112, 138]) == "none none none"
  expect marks_on_strip(tab, [77, 112, 138]) == "none none none"
}

test "a covered stray's cross is on the part that shows, so a click on the cross puts it right" {
  set_time_limit(120s)
  slab = Dig(1).slab
  stray: Size = each(19, 111)
  expect topmost(slab.prints, numbered(stray).place()) != stray
  tab = read_report([(Tag.red, slab.prints_of(0) + [stray])])
  (camera, spot) =
    (show_mistakes(tab, :red, numbered(stray)), uncovered.cross_on(slab.prints, stray))
  expect is_cross(color_of(tab, camera, spot))
  click_place(tab, camera, spot)
  expect text_of(tab, "#legend") == "Red has no mistakes left."
}

test "a missed hollow that's partly hidden is outlined on the print above" {
  set_time_limit(120s)
  (slab, hollow) = (Dig(1).slab, numbered(110))
  tab = read_report([(Tag.red, slab.prints_of(0).filter(print => print != 110))])

  // The large window has enough pixels to look at a line.
  tab.resize(1140, 1800)
  camera = show_mistakes(tab, :red, hollow)
  hidden = hollow.edge().filter(corner => topmost(slab.prints, corner) is some(top) and top > 110)
  expect hidden.size > 8 and hidden.all(corner => color_of(tab, camera, corner).b > 150)
}

test "a buried hollow never glows, and Enter takes a stray's tag off one" {
  set_time_limit(120s)
  slab = Dig(32).slab
  (hollow, animal) = (slab.prints[157], slab.footfall_of(157).animal)
  expect patch_in(slab, [157], 0.001) is none
  own = slab.prints_of(animal).filter(print => print != 157)
  missed = own
      .filter(it => slab.prints[it].foot is not none)
      .min_by(it => slab.prints[it].place().distance_to(hollow.place()))
    else panic("it has others")
  other = slab.prints_of(if animal == 0 { 1 } else { 0 }) + [157]
  tab = read_report([(Tag.red, own.filter(it => it != missed)), (Tag.blue, other)], shelf: 32)
  tab.resize(1140, 1800)
  camera = show_mistakes(tab, :red, slab.prints[missed])
  expect is_glow(color_of(tab, camera, widest_patch_in(slab, [missed])))
  expect hollow.edge()
    .all(corner => color_of(tab, camera, corner).r > 70 or color_of(tab, camera, corner).b < 150)

  tab.click("Watch the afternoon")
  expect is_cross(color_of(tab, show_mistakes(tab, :blue, hollow), hollow.place()))
  tab.press_in(rock, "enter")
  expect text_of(tab, "#legend") == "Blue has no mistakes left."
}

test "the report leaves out a buried hollow, tagged or not, unless it's a stray" {
  set_time_limit(120s)
  slab = Dig(1).slab
  colors = [
    (Tag.red, slab.prints_of(0)),
    (Tag.yellow, slab.prints_of(hunter).filter(print => print != 201)),
  ]

  tag: Tag? = each(none, some(Tag.yellow), some(Tag.red))
  tab = read_report(
    colors.map(((color, own)) => (color, if color == tag { own + [201] } else { own }))
  )
  expect tab.texts(css(".report li")) == [
    "Red is the grown Spadebill: 36 of its 36 prints{if tag == :red { ", and 1 stray Show me" } else { "" }}",
    "Yellow is the Sicklejaw: 35 of its 35 prints",
  ]
}

test "two buried hollows are all that's untagged, so there's nothing to show" {
  set_time_limit(120s)
  slab = Dig(30).slab
  own = slab.prints_of(slab.footfall_of(17).animal)
  expect own.has(32)
  tab = read_report([(Tag.red, own.filter(print => print != 17 and print != 32))], shelf: 30)
  expect text_of(tab, ".report li")
    == "Red is the Reedrunner: {own.size - 2} of its {own.size - 2} prints"
}

test "a hollow that partly shows is still missed, and a click on that part puts it right" {
  set_time_limit(120s)
  slab = Dig(1).slab
  tab = read_report([(Tag.red, slab.prints_of(0).filter(print => print != 110))])
  expect text_of(tab, ".report span") == "Red is the grown Spadebill: 35 of its 36 prints"
  (camera, patch) = (show_mistakes(tab, :red, numbered(110)), widest_patch_in(slab, [110]))

  // The glow is a little dimmer in the shadow of the later print's rim.
  lit = color_of(tab, camera, patch)
  expect lit.r < 70 and lit.b > 150
  click_place(tab, camera, patch)
  expect text_of(tab, "#legend") == "Red has no mistakes left."
}

test "she can sweep, measure and use another chalk while the marks show" {
  set_time_limit(120s)
  tab = read_report(red_with_mistakes())
  _ = show_mistakes(tab, :red, numbered(138))
  for button in ["Blue chalk", "Measure"] { tab.click(button) }
  for print in [77, 138] { click_print(tab, numbered(print)) }
  expect text_of(tab, "#tape-note").starts_with("Those prints differ")

  tab.click("Tag")
  missed = numbered(77)
  drag_over(tab, go_to(tab, missed.place()), [ball_of(missed), missed.place() - Point(0.0, 1.0)])
  click_print(tab, numbered(138))
  expect tab.texts("Blue chalk") == ["2"] and marks_on(tab, [77, 112, 138]) == "glow glow none"
}

test "the marks keep up with another tab, and go over to the animal that has most of the tags" {
  set_time_limit(120s)
  (tab, other) = (read_report(red_with_mistakes()), open_shelf())
  _ = show_mistakes(tab, :red, numbered(138))
  click_print(other, numbered(112))
  expect marks_on(tab, [77, 112, 138]) == "glow none cross"

  other.click("Rub out red")
  slab = Dig(1).slab
  for print in steps_in_a_row(slab, hunter, :stalking, 2) + [numbered(77)] {
    click_print(other, print)
  }

  wait(100ms)
  expect text_of(tab, "#legend").starts_with("Red’s mistakes. The Sicklejaw’s prints")
  expect marks_on(tab, [77, 112, 138]) == "cross none glow"
}
