import test_tabs
import ../pictures { color_of, rock }
import ../rules/dig { Dig }
import ../rules/notebook { Tag }
import ../rules/taggings { hunter }
import ../visitor {
  ball_of, click_print, drag_over, go_to, open_shelf, saved_marks, steps_in_a_row, store_tags,
  text_of,
}

with test_tabs

test "a click tags a print, another color replaces it, and the same color takes it off" {
  tab = open_shelf()
  print = steps_in_a_row(Dig(1).slab, hunter, :stalking, 1)[0]
  camera = go_to(tab, print.place())
  bare = color_of(tab, camera, ball_of(print))

  click_print(tab, print)
  expect text_of(tab, "#chalk-note") == "1 print tagged as one Sicklejaw’s."
  expect color_of(tab, camera, ball_of(print)).r > 200
  tab.click("Blue chalk")
  click_print(tab, print)
  expect color_of(tab, camera, ball_of(print)).b > 180
  expect tab.texts("Red chalk") == [""] and tab.texts("Blue chalk") == ["1"]
  click_print(tab, print)
  expect color_of(tab, camera, ball_of(print)) == bare
}

test "two prints of one foot call for a step between them" {
  tab = open_shelf()
  prints = steps_in_a_row(Dig(1).slab, hunter, :stalking, 3)
  for print in [prints[0], prints[2]] { click_print(tab, print) }
  expect text_of(tab, "#chalk-note").ends_with("the gaps call for 1 more step, shown dotted.")
}

test "the step in one clear stride is given as fact" {
  tab = open_shelf()
  store_tags(tab, [(Tag.red, [147, 155])])
  expect text_of(tab, "#chalk-note")
    == "2 prints tagged as one Sicklejaw’s. "
      + "Left and right alternate, so the gaps call for 1 more step, shown dotted."
}

test "a number of steps that the rock doesn't settle is called a guess" {
  (tab, slab) = (open_shelf("/?shelf=3"), Dig(3).slab)
  own = slab.prints_of(4)
  steps_taken = slab.footfall_of(own[own.size - 1]).step - slab.footfall_of(own[0]).step + 1
  expect (own.size, steps_taken) == (50, 62)
  store_tags(tab, [(Tag.red, own)], shelf: 3)
  expect text_of(tab, "#chalk-note")
    == "50 prints tagged as one Spadebill’s. "
      + "Left and right alternate, so the gaps call for about 10 more steps, shown dotted. "
      + "The rock doesn’t settle how many."
}

test "a drag along a track tags it, and Undo takes back the drag or a rubbing out as one" {
  tab = open_shelf()
  prints = steps_in_a_row(Dig(1).slab, hunter, :stalking, 3)
  camera = go_to(tab, prints[1].place())
  drag_over(tab, camera, prints.map(ball_of))
  expect tab.texts("Red chalk") == ["3"]

  tab.click("Rub out red")
  expect tab.texts("Red chalk") == [""]
  tab.click("Undo")
  expect tab.texts("Red chalk") == ["3"]
  tab.click("Undo")
  expect tab.texts("Red chalk") == [""] and tab.is_disabled("Undo")
}

test "a finger's drag tags nothing if it's canceled, or turns into a pinch" {
  tab = open_shelf(has_touch: true)
  prints = steps_in_a_row(Dig(1).slab, hunter, :stalking, 2)
  camera = go_to(tab, prints[0].place())
  (from, to) = (camera.pixel_of(ball_of(prints[0])), camera.pixel_of(ball_of(prints[1])))
  for (ending, tagged) in [("cancel", ""), ("pinch", ""), ("lift", "2")] {
    tab.finger_down(rock, from.x, from.y)
    tab.finger_move(rock, to.x, to.y)
    if ending == "pinch" {
      tab.finger_down(rock, 50.0, 50.0, finger: 2)
      tab.finger_up(finger: 2)
    }

    if ending == "cancel" { tab.cancel_touch() } else { tab.finger_up() }
    expect tab.texts("Red chalk") == [tagged]
  }
}

test "tags outlast a reload" {
  tab = open_shelf()
  click_print(tab, steps_in_a_row(Dig(1).slab, hunter, :stalking, 1)[0])
  tab.reload()
  expect tab.texts("Red chalk") == ["1"]
}

test "hollows alone are counted, but raise no ghost and get no line in the report" {
  set_time_limit(120s)
  tab = open_shelf()
  for hollow in [126, 144] { click_print(tab, Dig(1).slab.prints[hollow]) }
  expect tab.texts("Red chalk") == ["2"] and saved_marks(tab).tagged(:red) == [126, 144]
  expect text_of(tab, "#chalk-note")
    == "Hollows don’t say who made them. Tag a clear print of this animal too."
  tab.click("Watch the afternoon")
  expect tab.is_visible("No ghosts walk here yet")
  tab.click("Show the true scene")
  expect text_of(tab, ".report li") == ""
}
