// A finger that scrolls the page mustn't change her work, wherever it sets off from.
import test_tabs { css, wait }
import ./rules/plane { Point }
import ./rules/taggings { everyone, fitting_starts, the_pair }
import ./visitor { bar_of, saved_work, starts_of, swipe, text_of, watch_timed }

with test_tabs

test "wherever a finger scrolls the page from, her work is the same at every moment" {
  set_time_limit(180s)
  tab = watch_timed(everyone(), starts: fitting_starts, window: (390, 600), has_touch: true)
  part = css(each(".controls", ".timeline", ".check", ".kit", ".questions"))
  if not tab.is_visible(part) { tab.click("Study the rock") }
  (work, whole) = (saved_work(tab), tab.bounding_box(part))
  for spot in 0..14 {
    (x, y) =
      (whole.width * (F64(spot) + 0.5) / 14.0, whole.height * (F64(3 * spot % 7) + 0.5) / 7.0)
    tab.scroll_by(css("html"), 0.0, tab.bounding_box(part).y + y - 450.0)
    wait(1s)

    // It wobbles before it sets off, and leans toward the middle as it goes.
    top = tab.bounding_box(css(".dig")).y
    lean = F64(spot % 3) * (if spot < 7 { 0.5 } else { -0.5 })
    way = if top < 0.0 { 1.0 } else { -1.0 }
    tab.finger_down(part, x, y)
    for (across, along) in [(5.0, 2.0), (20.0, 45.0)] {
      expect saved_work(tab) == work
      tab.finger_move(part, x + lean * across, y + way * along)
    }

    tab.finger_up()
    wait(1s)
    expect tab.bounding_box(css(".dig")).y != top and saved_work(tab) == work
  }
}

test "a finger that scrolls the page from a bar doesn't move it" {
  set_time_limit(120s)
  tab = watch_timed(the_pair(), has_touch: true)
  tab.resize(360, 740)
  tab.focus("Yellow’s start")
  before = tab.bounding_box(bar_of(:yellow))
  tab.finger_down(bar_of(:yellow), 12.0, 10.0)
  tab.finger_move(bar_of(:yellow), 50.0, 130.0)
  tab.finger_up()
  wait(500ms)
  expect tab.bounding_box(bar_of(:yellow)).y > before.y
    and starts_of(tab) == "Red 0:00 | Yellow 0:00"
}

test "a finger that scrolls the page from a line, beside its bar, moves no start" {
  set_time_limit(120s)
  tab = watch_timed(everyone(), starts: fitting_starts, window: (390, 800), has_touch: true)
  bar = tab.bounding_box(bar_of(:blue))
  x = each(bar.x + bar.width + 30.0, bar.x - 30.0)
  swipe(tab, Point(x, bar.y + bar.height / 2.0), Point(0.0, -120.0))
  expect tab.bounding_box(bar_of(:blue)).y < bar.y - 60.0
  for is_reloaded in [false, true] {
    if is_reloaded {
      tab.reload()
      for button in ["Watch the afternoon", "Pause"] { tab.click(button) }
    }

    expect starts_of(tab)
      == "Red 0:46 | Blue 0:55 | Yellow 1:18 | Green 0:01 | Violet 0:50 | White 1:50"
    expect text_of(tab, "#fit").starts_with("0 of 15 overlaps clash.")
  }
}

test "a finger that sets off sideways, and then scrolls, leaves the start where it was" {
  set_time_limit(120s)
  tab = watch_timed(everyone(), starts: fitting_starts, window: (390, 800), has_touch: true)
  (lanes, before) = (css(".timeline"), starts_of(tab))
  (bar, box) = (tab.bounding_box(bar_of(:blue)), tab.bounding_box(lanes))
  (x, y) = (bar.x - box.x + each(10.0, bar.width + 30.0), bar.y - box.y + bar.height / 2.0)
  tab.finger_down(lanes, x, y)
  for (across, up) in [(10.0, 0.0), (10.0, 120.0)] { tab.finger_move(lanes, x + across, y - up) }
  tab.finger_up()
  wait(1s)
  expect tab.bounding_box(lanes).y < box.y and starts_of(tab) == before
}
