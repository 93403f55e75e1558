import test_tabs { BrowserTab, wait }
import ../rules/camera { extent, top_left }
import ../rules/dig { Dig }
import ../rules/overlap { ghosts_of, tagged_rightly }
import ../rules/print { Print }
import ../rules/wording
import ../visitor {
  ball_of, everyone, is_in_picture, open_shelf, overview, rock, store_tags, text_of,
}

with test_tabs

fn tap_slowly(tab: BrowserTab, button: Str) {
  tab.tap(button)
  wait(1s)
}

// Goes to the print by the strip, and taps it.
fn pick(tab: BrowserTab, print: Print) {
  strip = tab.bounding_box(overview)
  x = (strip.width * (print.place().x - top_left.x) / extent.x).round()
  tab.finger_down(overview, x, 10.0)
  tab.finger_up()
  wait(1s)
  box = tab.bounding_box(rock)
  var camera = Camera { size: Point(box.width.round(), box.height.round()) }
  camera.look_at(Point(top_left.x + extent.x * x / strip.width, 4.0))
  tab.finger_down(rock, camera.pixel_of(ball_of(print)).x, camera.pixel_of(ball_of(print)).y)
  tab.finger_up()
}

test "on a phone that's on its side, the prints that settle a pointed answer are in the picture" {
  set_time_limit(120s)
  (tab, prints) = (open_shelf("/?shelf=10", has_touch: true), Dig(10).slab.prints)
  tab.set_reduced_motion(each(true, false))
  tab.resize(667, 375)
  for button in ["Question 3", "Point to the place"] { tap_slowly(tab, button) }
  pick(tab, prints[58])
  tap_slowly(tab, "Answer with this print")
  expect text_of(tab, "#verdict").starts_with("Right.")
  expect is_in_picture(tab, prints[56]) and is_in_picture(tab, prints[58])
}

test "See it on the rock shows the clash, though the phone was turned during the replay" {
  set_time_limit(120s)
  (tab, slab) = (open_shelf(has_touch: true), Dig(1).slab)
  tab.set_reduced_motion(each(true, false))
  tab.set_frame_rate(5)
  tab.resize(844, 390)
  store_tags(tab, everyone())
  wait(1s)
  for button in ["Watch the afternoon", "Pause", "Mine"] { tab.tap(button) }
  tab.resize(390, 844)
  wait(1s)
  for button in ["7 m: white on green", "See it on the rock"] { tap_slowly(tab, button) }
  wait(1s)
  clash = overlap.find(slab.prints, ghosts_of(slab, tagged_rightly(slab, [3, 5])))
      .first_where(it => wording.clash(slab.prints, it) == "7 m: white on green")
    else panic("they overlap")
  expect [clash.upper, clash.lower].all(step => is_in_picture(tab, slab.prints[step.print]))
}
