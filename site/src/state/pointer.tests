// Prints that are out of sight, in each way that they can be.
import test_tabs { BrowserTab, css, wait }
import ../pictures { rock }
import ../rules/camera { Camera }
import ../rules/dig { Dig }
import ../rules/plane { Point }
import ../rules/print { Print }
import ../visitor {
  ball_of, drag_over, go_to, middle_of, open_shelf, pan, point_to, press_at, saved_marks,
  saved_work, text_of,
}

with test_tabs

type Hiding = panned | scrolled_past | half_scrolled | below_window | behind_buttons | under_welcome

// Rings a print and hides it. Unless that's by panning, it returns the rock's camera.
fn hide_ringed(tab: BrowserTab, print: Print, hiding: Hiding) -> Camera {
  var frame = go_to(tab, print.place())
  point_to(tab, frame, ball_of(print))
  tab.hover(css(".masthead"))
  tab.resize(600, if hiding == :below_window { 170 } else { 400 })
  wait(1s)
  tab.focus(rock)
  tab.scroll_by(css(".masthead"), 0.0, -5000.0)
  box = tab.bounding_box(rock)
  frame.resize(Point(box.width, box.height))
  match hiding {
    :panned => for _ in 0..8 { tab.press("right") }
    :scrolled_past => tab.scroll_by(css(".masthead"), 0.0, 5000.0)
    :half_scrolled => {
      tab.scroll_by(
        css(".masthead"),
        0.0,
        box.y + frame.pixel_of(print.place() + Point(0.0, print.length)).y,
      )
    }
    :below_window => expect box.y + frame.pixel_of(print.place()).y > 185.0
    :behind_buttons | :under_welcome => {
      tab.click("Zoom in")
      frame.drag(frame.size / 2.0, frame.size / 2.0, 2.0)
      cover = middle_of(tab, if hiding == :behind_buttons { "Zoom out" } else { css(".welcome") })
      pan(tab, edit frame, print.place(), cover - Point(box.x, box.y))
      tab.hover(css(".masthead"))
      tab.focus(rock)
    }
  }

  wait(1s)
  frame
}

fn is_untouched(tab: BrowserTab) -> Bool {
  saved_work(tab) is none
    and not text_of(tab, "#tape-note").starts_with("Now click")
    and not text_of(tab, "#pick").starts_with("Picked")
}

test "however a ringed print is hidden, Enter brings it back, and only a second Enter acts on it" {
  set_time_limit(120s)
  (in_hand, hiding) = (each("Tag", "Measure", "Point to the place"), each(Hiding.all))

  // While she points, the rock stays in the window, and there's no welcome.
  if in_hand == "Point to the place" and hiding is not :panned | :behind_buttons { return }
  tab = open_shelf()
  for button in ["Question 5", in_hand] { tab.click(button) }
  _ = hide_ringed(
    tab,
    Dig(1).slab.prints[if hiding is :panned | :under_welcome { 102 } else { 171 }],
    hiding,
  )
  for is_second in [false, true] {
    tab.press("enter")
    expect is_untouched(tab) != is_second
  }
}

test "a click at the window's edge doesn't reach a print that's just beyond it" {
  set_time_limit(120s)
  (tab, prints) = (open_shelf(), Dig(1).slab.prints)
  print = prints.first_where(
    it => prints.count(other => other.place().distance_to(it.place()) < 1.1) == 1
  ) else panic("one lies alone")
  x = hide_ringed(tab, print, :half_scrolled).pixel_of(print.place()).x
  press_at(tab, Point(x, 1.0), false)
  expect saved_marks(tab).tagged(:red).is_empty()
}

test "a drag across the zoom buttons doesn't tag a print that's behind them" {
  set_time_limit(120s)
  (tab, prints) = (open_shelf(), Dig(1).slab.prints)
  frame = hide_ringed(tab, prints[171], :behind_buttons)
  shown =
    prints.find_last_where(it => frame.shows(it.place(), margin: -1.0)) else panic("some show")
  drag_over(tab, frame, [ball_of(prints[shown]), prints[171].place()])
  expect saved_marks(tab).tagged(:red).has(shown) and not saved_marks(tab).tagged(:red).has(171)
}
