// Slips of the hand, tried all over the page. None of them may change her work.
import test_tabs { css, wait }
import ./rules/taggings { everyone, fitting_starts }
import ./visitor { saved_work, watch_timed }

with test_tabs

test "wherever a finger scrolls the page from, her work is the same at every moment" {
  set_time_limit(180s)
  tab = watch_timed(everyone(), starts: fitting_starts, window: (390, 600), has_touch: true)
  part = css(each(".controls", ".timeline", ".check", ".kit", ".questions"))
  if not tab.is_visible(part) { tab.click("Study the rock") }
  (work, whole) = (saved_work(tab), tab.bounding_box(part))
  for spot in 0..14 {
    (x, y) =
      (whole.width * (F64(spot) + 0.5) / 14.0, whole.height * (F64(3 * spot % 7) + 0.5) / 7.0)
    tab.scroll_by(css("html"), 0.0, tab.bounding_box(part).y + y - 450.0)
    wait(1s)

    // It wobbles before it sets off, and leans toward the middle as it goes.
    top = tab.bounding_box(css(".dig")).y
    lean = F64(spot % 3) * (if spot < 7 { 0.5 } else { -0.5 })
    way = if top < 0.0 { 1.0 } else { -1.0 }
    tab.finger_down(part, x, y)
    for (across, along) in [(5.0, 2.0), (20.0, 45.0)] {
      expect saved_work(tab) == work
      tab.finger_move(part, x + lean * across, y + way * along)
    }

    tab.finger_up()
    wait(1s)
    expect tab.bounding_box(css(".dig")).y != top and saved_work(tab) == work
  }
}
