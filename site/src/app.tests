import test_tabs { TestColor, css }
import ./pictures { color_of, has_flag, is_glow, rock }
import ./rules/dig { Dig }
import ./rules/patches { crossing_of, widest_patch_in }
import ./rules/plane { Point }
import ./visitor {
  ball_of, click_place, click_print, drag_over, go_to, open_shelf, point_to, text_of,
}

with test_tabs

test "a first visit goes as README.md says" {
  set_time_limit(120s)
  (tab, prints) = (open_shelf(), Dig(1).slab.prints)
  expect Dig(1).puzzles[0].question.flags() == [147] and prints[147].place().x.round() == 15.0
  tab.click("Measure")
  for print in [147, 155] { click_print(tab, prints[print]) }
  expect text_of(tab, "#lens-note > *").starts_with("Sicklejaw | A left foot")
  expect text_of(tab, ".figures dt") == "Stride | Foot lengths | Walking at"
  expect text_of(tab, ".figures dd") == "2.4 m | 4.9 | 5 km/h"
  tab.click("Walking")
  expect text_of(tab, "#verdict")
    == "Right. It was walking. That stride is 2.4 m, or 4.9 foot lengths, and a run is over 8."

  tab.click("Tag")
  for print in [147, 155] { click_print(tab, prints[print]) }
  expect text_of(tab, "#chalk-note").ends_with("1 more step, shown dotted.")
  tab.click("Watch the afternoon")
  expect tab.texts(css("option")) == ["Automatic", "Red"] and tab.is_visible("Pause")
  tab.click("Show the true scene")
  expect text_of(tab, ".report span") == "Red is the Sicklejaw: 2 of its 35 prints"
  tab.click("Show me red’s mistakes")
  expect is_glow(color_of(tab, go_to(tab, prints[163].place()), ball_of(prints[163])))
}

fn is_water(color: TestColor) -> Bool { color.b > color.r + 20 }

test "clear prints are drawn where they lie, darker than the rock" {
  tab = open_shelf()
  camera = go_to(tab, Point(30.0, 4.0))
  prints = Dig(1).slab.prints
  alone = prints.filter(
    print => prints.count(other => other.place().distance_to(print.place()) < 0.5) == 1
  )
  shown = alone.filter(
    print => print.foot is not none
      and print.length > 0.35
      and camera.shows(print.place(), margin: -1.0)
  )
  expect shown.size > 10
  for print in shown {
    expect color_of(tab, camera, print.pose.offset(-0.07, 0.0)).r < 145
  }

  expect color_of(tab, camera, Point(30.0, 0.6)).r > 160
}

test "dragging the rock and pressing the arrows both move along the shelf" {
  tab = open_shelf()
  pool = Dig(1).slab.pools[2].center
  camera = go_to(tab, pool)
  expect is_water(color_of(tab, camera, pool))

  moved = pool - Point(228.0 / camera.scale(), 0.0)
  drag_over(tab, camera, [pool, moved])
  expect is_water(color_of(tab, camera, moved)) and not is_water(color_of(tab, camera, pool))

  // Each press moves by a tenth of the picture's 1,140 pixels.
  for _ in 0..2 { tab.press_in(rock, "left") }
  expect is_water(color_of(tab, camera, pool))
}

test "both views fit a phone" {
  tab = open_shelf()
  tab.resize(360, 740)
  expect not tab.overflows_horizontally(css("html"))
  tab.click("Watch the afternoon")
  tab.click("Show the true scene")
  expect not tab.overflows_horizontally(css("html"))
}

test "where two prints overlap, the later one is drawn and clicked" {
  set_time_limit(120s)
  (tab, dig) = (open_shelf(), Dig(1))
  (earlier, later) = crossing_of(dig)
  shared = widest_patch_in(dig.slab, [earlier, later])

  // The large window has enough pixels to look inside a toe.
  tab.resize(1140, 1800)
  camera = go_to(tab, shared)
  click_print(tab, dig.slab.prints[later])
  expect color_of(tab, camera, shared).r > 170
  click_place(tab, camera, shared)
  expect tab.texts("Red chalk") == [""] and color_of(tab, camera, shared).r < 150
}

test "a question's flag stands on its print" {
  (tab, dig) = (open_shelf(), Dig(1))
  place = dig.slab.prints[dig.puzzles[0].question.flags()[0]].place()
  expect has_flag(tab, go_to(tab, place), place)
}

test "a drag that's cut short by a change of view doesn't go on afterward" {
  tab = open_shelf()
  pool = Dig(1).slab.pools[2].center
  camera = go_to(tab, pool)
  point_to(tab, camera, pool)
  tab.pointer_down()
  tab.press_in("Study the rock", "right")
  tab.pointer_up()
  tab.press_in("Watch the afternoon", "left")
  point_to(tab, camera, pool + Point(5.0, 0.0))
  expect is_water(color_of(tab, camera, pool))
}

test "no clicking about breaks the page" {
  set_time_limit(120s)
  tab = open_shelf()
  tab.set_frame_rate(2)
  tab.run_random_steps(40)
}
