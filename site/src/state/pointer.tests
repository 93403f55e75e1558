// Prints that are out of sight, in each way that they can be.
import json
import test_tabs { BrowserTab, css, wait }
import ../rules/dig { Dig }
import ../rules/edition { storage_key }
import ../rules/notebooks { Notebooks }
import ../rules/plane { Point }
import ../rules/print { Print }
import ../visitor { ball_of, go_to, middle_of, open_shelf, point_to, rock, text_of }

with test_tabs

type Hiding = panned | scrolled_past | half_scrolled | below_window | behind_buttons | under_welcome

fn hide_ringed(tab: BrowserTab, print: Print, hiding: Hiding) {
  var frame = go_to(tab, print.place())
  point_to(tab, frame, ball_of(print))
  tab.hover(css(".masthead"))
  tab.resize(600, if hiding == :below_window { 170 } else { 400 })
  wait(1s)
  tab.focus(rock)
  tab.scroll_by(css(".masthead"), 0.0, -5000.0)
  box = tab.bounding_box(rock)
  frame.resize(Point(box.width, box.height))
  match hiding {
    :panned => for _ in 0..8 { tab.press("left") }
    :scrolled_past => tab.scroll_by(css(".masthead"), 0.0, 5000.0)
    :half_scrolled => {
      tab.scroll_by(css(".masthead"), 0.0, box.y + frame.pixel_of(print.place()).y + 15.0)
    }
    :below_window => expect box.y + frame.pixel_of(print.place()).y > 185.0
    :behind_buttons | :under_welcome => {
      tab.click("Zoom in")
      frame.drag(frame.size / 2.0, frame.size / 2.0, 2.0)
      cover = middle_of(tab, if hiding == :behind_buttons { "Zoom out" } else { css(".welcome") })
      away = Point(box.x, box.y) + frame.pixel_of(print.place()) - cover
      tab.scroll_by(rock, away.x.round(), away.y.round())
      tab.hover(css(".masthead"))
      tab.focus(rock)
    }
  }

  wait(1s)
}

fn is_untouched(tab: BrowserTab) -> Bool {
  tab.stored(:local, storage_key) is none
    and not text_of(tab, "#tape-note").starts_with("Now click")
    and not text_of(tab, "#pick").starts_with("Picked")
}

test "however a ringed print is hidden, Enter brings it back, and only a second Enter acts on it" {
  set_time_limit(120s)
  (in_hand, hiding) = (each("Tag", "Measure", "Point to the place"), each(Hiding.all))

  // While she points, the rock stays in the window, and there's no welcome.
  if in_hand == "Point to the place" and hiding is not :panned | :behind_buttons { return }
  tab = open_shelf()
  for button in ["Question 5", in_hand] { tab.click(button) }
  hide_ringed(tab, Dig(1).slab.prints[if hiding == :under_welcome { 102 } else { 171 }], hiding)
  for is_second in [false, true] {
    tab.press("enter")
    expect is_untouched(tab) != is_second
  }
}

test "a drag that runs out of the window tags nothing that's above it" {
  set_time_limit(120s)
  (tab, prints) = (open_shelf(), Dig(1).slab.prints)
  var frame = go_to(tab, prints[171].place())
  tab.resize(600, 400)
  wait(1s)
  box = tab.bounding_box(rock)
  frame.resize(Point(box.width, box.height))
  edge = prints[171].place().y - 0.5
  tab.scroll_by(css(".masthead"), 0.0, box.y + frame.pixel_of(Point(0.0, edge)).y)
  wait(1s)
  above = prints.filter(it => it.place().y + it.length < edge and frame.shows(it.place()))
  expect above.size > 10
  point_to(tab, frame, ball_of(prints[171]))
  tab.pointer_down()
  for print in above { point_to(tab, frame, ball_of(print)) }
  tab.pointer_up()
  saved = json.decode<Notebooks>(tab.stored(:local, storage_key) else "")
  tagged = saved.for_shelf(1).marks.tagged(:red)
  expect tagged.has(171) and tagged.all(it => not above.has(prints[it]))
}
