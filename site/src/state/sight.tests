// Prints that are out of sight, in each way that they can be.
import test_tabs { BrowserTab, css, wait }
import ../pictures { has_diamond, rock }
import ../rules/camera { Camera }
import ../rules/dig { Dig }
import ../rules/plane { Point }
import ../rules/print { Print }
import ../visitor {
  ball_of, confirm_button, drag_over, go_to, is_unanswered, middle_of, open_shelf, open_with_pick,
  pan, point_to, press_at, saved_marks, saved_work, text_of, zoom_to,
}

with test_tabs

type Hiding = panned | scrolled_past | half_scrolled | below_window | behind_buttons | under_welcome

// Rings a print and hides it. Unless that's by panning, it returns the rock's camera.
fn hide_ringed(tab: BrowserTab, print: Print, hiding: Hiding) -> Camera {
  var frame = go_to(tab, print.place())
  point_to(tab, frame, ball_of(print))
  tab.hover(css(".masthead"))
  tab.resize(600, if hiding == :below_window { 170 } else { 400 })
  wait(1s)
  tab.focus(rock)
  tab.scroll_by(css(".masthead"), 0.0, -5000.0)
  box = tab.bounding_box(rock)
  frame.resize(Point(box.width, box.height))
  match hiding {
    :panned => for _ in 0..8 { tab.press("right") }
    :scrolled_past => tab.scroll_by(css(".masthead"), 0.0, 5000.0)
    :half_scrolled => {
      tab.scroll_by(
        css(".masthead"),
        0.0,
        box.y + frame.pixel_of(print.place() + Point(0.0, print.length)).y,
      )
    }
    :below_window => expect box.y + frame.pixel_of(print.place()).y > 185.0
    :behind_buttons | :under_welcome => {
      tab.click("Zoom in")
      frame.drag(frame.size / 2.0, frame.size / 2.0, 2.0)
      cover = middle_of(tab, if hiding == :behind_buttons { "Zoom out" } else { css(".welcome") })
      pan(tab, edit frame, print.place(), cover - Point(box.x, box.y))
      tab.hover(css(".masthead"))
      tab.focus(rock)
    }
  }

  wait(1s)
  frame
}

fn is_untouched(tab: BrowserTab) -> Bool {
  saved_work(tab) is none
    and not text_of(tab, "#tape-note").starts_with("Now click")
    and not text_of(tab, "#pick").starts_with("Picked")
}

test "however a ringed print is hidden, Enter brings it back, and only a second Enter acts on it" {
  set_time_limit(120s)
  (in_hand, hiding) = (each("Tag", "Measure", "Point to the place"), each(Hiding.all))

  // While she points, the rock stays in the window, and there's no welcome.
  if in_hand == "Point to the place" and hiding is not :panned | :behind_buttons { return }
  tab = open_shelf()
  for button in ["Question 5", in_hand] { tab.click(button) }
  _ = hide_ringed(
    tab,
    Dig(1).slab.prints[if hiding is :panned | :under_welcome { 102 } else { 171 }],
    hiding,
  )
  for is_second in [false, true] {
    tab.press("enter")
    expect is_untouched(tab) != is_second
  }
}

test "Enter brings a ringed print back into view before it picks it" {
  set_time_limit(120s)
  tab = open_shelf()
  tab.click("Question 5")
  tab.click("Point to the place")
  for _ in 0..8 { tab.press_in(rock, "right") }
  tab.press("enter")
  expect tab.is_disabled(confirm_button)
  tab.press("enter")
  expect text_of(tab, ".pip") == "1 | 2 | 3 | 4 | 5 | 6 | 7"
  tab.press_in(confirm_button, "enter")
  expect text_of(tab, ".pip") == "1 | 2 | 3 | 4 | ✗ | 6 | 7"
}

test "Enter brings back a ringed print that she has scrolled away from, and only then tags it" {
  set_time_limit(120s)
  tab = open_shelf()
  tab.resize(600, 500)
  wait(1s)
  tab.press("n")
  tab.scroll_by(css(".kit"), 0.0, 5000.0)
  wait(1s)
  expect tab.bounding_box(rock).y + tab.bounding_box(rock).height < 0.0
  tab.press("enter")
  expect saved_work(tab) is none and tab.bounding_box(rock).y >= -1.0
  tab.press("enter")
  expect (saved_work(tab) else "").contains(`"tags":[[102,"red"]]`)
}

test "a click at the window's edge doesn't reach a print that's just beyond it" {
  set_time_limit(120s)
  (tab, prints) = (open_shelf(), Dig(1).slab.prints)
  print = prints.first_where(
    it => prints.count(other => other.place().distance_to(it.place()) < 1.1) == 1
  ) else panic("one lies alone")
  x = hide_ringed(tab, print, :half_scrolled).pixel_of(print.place()).x
  press_at(tab, Point(x, 1.0), false)
  expect saved_marks(tab).tagged(:red).is_empty()
}

test "a drag across the zoom buttons doesn't tag a print that's behind them" {
  set_time_limit(120s)
  (tab, prints) = (open_shelf(), Dig(1).slab.prints)
  frame = hide_ringed(tab, prints[171], :behind_buttons)
  shown =
    prints.find_last_where(it => frame.shows(it.place(), margin: -1.0)) else panic("some show")
  drag_over(tab, frame, [ball_of(prints[shown]), prints[171].place()])
  expect saved_marks(tab).tagged(:red).has(shown) and not saved_marks(tab).tagged(:red).has(171)
}

test "a drag that runs off the picture tags nothing that's out of sight" {
  set_time_limit(120s)
  (tab, prints) = (open_shelf(), Dig(1).slab.prints)
  (shown, hidden) = (prints[147], prints[233])
  frame = zoom_to(tab, shown.place())
  expect not frame.shows(hidden.place(), margin: hidden.length / 2.0)
  drag_over(tab, frame, [shown.place(), hidden.place()])
  expect tab.texts("Red chalk") == ["1"]
}

test "a pick that's out of sight is brought back, and only a later press answers with it" {
  set_time_limit(120s)
  (tab, print) = (open_with_pick(5, 171), Dig(1).slab.prints[171])
  var frame = go_to(tab, Point(0.0, 0.0))
  expect not frame.shows(print.place(), margin: 1.0)
  match each("click", "double click", "held Enter") {
    "click" => tab.click(confirm_button)
    "double click" => tab.double_click(confirm_button)
    else => {
      tab.focus(confirm_button)
      tab.key_down("enter")
      tab.key_repeat("enter")
      tab.key_up("enter")
    }
  }

  frame.look_at(print.place())
  expect is_unanswered(tab) and has_diamond(tab, frame, print)
  tab.click(confirm_button)
  expect text_of(tab, "#verdict").starts_with("Right.")
}

test "a pick that's behind the zoom buttons is out of sight" {
  set_time_limit(120s)
  (tab, print) = (open_with_pick(5, 171), Dig(1).slab.prints[171])
  var frame = zoom_to(tab, print.place())
  box = tab.bounding_box(rock)
  behind = middle_of(tab, "Zoom out") - Point(box.x, box.y)
  pan(tab, edit frame, print.place(), behind)
  expect frame.pixel_of(print.place()).distance_to(behind) < 2.0

  tab.click(confirm_button)
  expect is_unanswered(tab)
  tab.click(confirm_button)
  expect text_of(tab, "#verdict").starts_with("Right.")
}

test "a pick in the shelf's last corner can be brought out from behind the zoom buttons" {
  set_time_limit(120s)
  tab = open_with_pick(5, 199)
  tab.resize(844, 390)
  tab.scroll_by(rock, 5000.0, 0.0)
  for is_answered in [false, true] {
    tab.click(confirm_button)
    expect is_unanswered(tab) != is_answered
  }
}
