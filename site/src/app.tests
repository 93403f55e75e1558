import test_tabs { TestColor, css }
import ./rules/dig { Dig }
import ./rules/plane { Point }
import ./visitor { color_of, go_to, open_shelf, point_to, rock }

with test_tabs

fn is_water(color: TestColor) -> Bool { color.b > color.r + 20 }

test "clear prints are drawn where they lie, darker than the rock" {
  tab = open_shelf()
  camera = go_to(tab, Point(30.0, 4.0))
  prints = Dig(1).slab.prints
  alone = prints.filter(
    print => prints.count(other => other.place().distance_to(print.place()) < 0.5) == 1
  )
  shown = alone.filter(
    print => print.foot is not none
      and print.length > 0.35
      and camera.shows(print.place(), margin: -1.0)
  )
  expect shown.size > 10
  for print in shown {
    expect color_of(tab, camera, print.pose.offset(-0.07, 0.0)).r < 145
  }

  expect color_of(tab, camera, Point(30.0, 0.6)).r > 160
}

test "dragging the rock and pressing the arrows both move along the shelf" {
  tab = open_shelf()
  pool = Dig(1).slab.pools[2].center
  camera = go_to(tab, pool)
  expect is_water(color_of(tab, camera, pool))

  moved = pool - Point(228.0 / camera.scale(), 0.0)
  point_to(tab, camera, pool)
  tab.pointer_down()
  point_to(tab, camera, moved)
  tab.pointer_up()
  expect is_water(color_of(tab, camera, moved)) and not is_water(color_of(tab, camera, pool))

  // Each press moves by a tenth of the picture's 1,140 pixels.
  for _ in 0..2 { tab.press_in(rock, "left") }
  expect is_water(color_of(tab, camera, pool))
}

test "both views fit a phone" {
  tab = open_shelf()
  tab.resize(360, 740)
  expect not tab.overflows_horizontally(css("html"))
  tab.click("Watch the afternoon")
  tab.click("Show the true scene")
  expect not tab.overflows_horizontally(css("html"))
}
