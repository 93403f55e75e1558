// Slips of the hand, tried all over the page. None of them may change her work.
import test_tabs { BrowserTab, css, wait }
import ./rules/notebook { Tag }
import ./rules/plane { Point }
import ./rules/taggings { everyone, fitting_starts }
import ./visitor { middle_of, press_at, press_twice, saved_work, text_of, watch_timed }

with test_tabs

test "wherever a finger scrolls the page from, her work is the same at every moment" {
  set_time_limit(180s)
  tab = watch_timed(everyone(), starts: fitting_starts, window: (390, 600), has_touch: true)
  part = css(each(".controls", ".timeline", ".check", ".kit", ".questions"))
  if not tab.is_visible(part) { tab.click("Study the rock") }
  (work, whole) = (saved_work(tab), tab.bounding_box(part))
  for spot in 0..14 {
    (x, y) =
      (whole.width * (F64(spot) + 0.5) / 14.0, whole.height * (F64(3 * spot % 7) + 0.5) / 7.0)
    tab.scroll_by(css("html"), 0.0, tab.bounding_box(part).y + y - 450.0)
    wait(1s)

    // It wobbles before it sets off, and leans toward the middle as it goes.
    top = tab.bounding_box(css(".dig")).y
    lean = F64(spot % 3) * (if spot < 7 { 0.5 } else { -0.5 })
    way = if top < 0.0 { 1.0 } else { -1.0 }
    tab.finger_down(part, x, y)
    for (across, along) in [(5.0, 2.0), (20.0, 45.0)] {
      expect saved_work(tab) == work
      tab.finger_move(part, x + lean * across, y + way * along)
    }

    tab.finger_up()
    wait(1s)
    expect tab.bounding_box(css(".dig")).y != top and saved_work(tab) == work
  }
}

// Presses again, a moment later and a little off, and expects nothing to come of it.
fn expect_no_second_half(tab: BrowserTab, pixel: Point, has_touch: Bool, pause: Duration) {
  words = ".kit, .questions, .legend, .timing, .follow, [aria-pressed=true], dialog"
  wait(pause)
  before = (saved_work(tab), text_of(tab, words))
  press_at(tab, pixel + Point(3.0, -2.0), has_touch)
  expect (saved_work(tab), text_of(tab, words)) == before
}

// "Point to the place" and "Cancel" are one button, which may stay where it is.
const pointing = css(".choices [aria-pressed]")

// This takes in each kind of button that changes what's on the page.
const tour: List<Text> = [
  "Borrowed", "Mine", "Show the true scene", "Borrowed", "Mine", "Study the rock", "Field guide",
  "Close", "Question 7", "7", "Next question", "Walking", "Question 3", pointing,
  pointing, "Measure", "Tag", "Watch the afternoon",
]

test "whichever button moves or goes as it's pressed, the second half of the press does nothing" {
  set_time_limit(180s)
  (width, height, has_touch) = each(
    (390, 800, true),
    (768, 900, true),
    (740, 360, true),
    (390, 800, false),
    (1140, 800, false),
  )
  tab = watch_timed(
    everyone(),
    starts: fitting_starts,
    window: (width, height),
    has_touch: has_touch,
  )
  var moved = 0
  for label in tour {
    tab.focus(label)
    wait(1s)
    (box, pixel) = (tab.bounding_box(label), middle_of(tab, label))
    press_at(tab, pixel, has_touch)
    if not tab.is_visible(label) or (tab.bounding_box(label).y - box.y).abs() > 4.0 {
      moved += 1
      expect_no_second_half(tab, pixel, has_touch, 150ms)
    }
  }

  expect moved >= 7
}

test "wherever a press closes the field guide, its second half does nothing for half a second" {
  set_time_limit(180s)
  has_touch = each(false, true)
  tab = watch_timed(everyone(), starts: fitting_starts, has_touch: has_touch)
  places: List<Point> = if each(false, true) {
    tab.click("Study the rock")
    [
      Point(1063.0, 377.0),
      Point(150.0, 330.0),
      middle_of(tab, "Measure"),
      middle_of(tab, "Blue chalk"),
    ]
  } else {
    [middle_of(tab, "Red’s start") - Point(200.0, 0.0), middle_of(tab, "Play")]
  }

  for pixel in places {
    for pause in [50ms, 450ms] {
      tab.click("Field guide")
      wait(1s)
      press_at(tab, pixel, has_touch)
      expect not tab.is_visible("Close")
      expect_no_second_half(tab, pixel, has_touch, pause)
      wait(1s)
    }
  }
}

test "the second half of a press on the list under Follow moves no start" {
  set_time_limit(120s)
  tab = watch_timed(everyone(), starts: fitting_starts)
  (work, line) = (saved_work(tab), middle_of(tab, "Red’s start") + Point(150.0, 0.0))
  tab.click("Follow")
  wait(2s)
  tab.type("Follow", "Blue")
  for (pause, is_moved) in [(150ms, false), (1s, true)] {
    wait(pause)
    press_at(tab, line, false)
    expect (saved_work(tab) != work) == is_moved
  }
}

test "quick presses on buttons that stay put all count, and so do keys" {
  set_time_limit(120s)
  has_touch = each(false, true)
  tab = watch_timed(everyone(), starts: fitting_starts, window: (390, 800), has_touch: has_touch)
  for way in ["later", "later", "later", "earlier"] {
    press_at(tab, middle_of(tab, "Red a second {way}"), has_touch)
    wait(150ms)
  }

  expect tab.value("Red’s start") == "48"
  press_twice(tab, middle_of(tab, "Borrowed"), has_touch)
  tab.press_in("Mine", "enter")
  expect tab.value("Red’s start") == "48"
}
