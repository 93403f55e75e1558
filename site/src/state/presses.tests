// Double presses: first on any control that moves or goes, then on the way to the rock, and then
// among the questions.
import test_tabs { BrowserTab, css, wait }
import ../pictures { camera_on, rock }
import ../rules/dig { Dig }
import ../rules/notebook { Tag }
import ../rules/plane { Point }
import ../rules/taggings { everyone, fitting_starts, red_and_blue, red_with_mistakes, the_pair }
import ../visitor {
  ball_of, choose_last_clash, click_here, click_place, click_print, confirm_button, go_to,
  middle_of, open_shelf, open_with_pick, point_to, press_at, press_twice, read_report, saved_work,
  show_mistakes, starts_of, store_tags, text_of, timing_of, watch_timed,
}

with test_tabs

// Presses again, a moment later and a little off, and expects nothing to come of it.
fn expect_no_second_half(tab: BrowserTab, pixel: Point, has_touch: Bool, pause: Duration) {
  words = ".kit, .questions, .legend, .timing, .follow, [aria-pressed=true], dialog"
  wait(pause)
  before = (saved_work(tab), text_of(tab, words))
  press_at(tab, pixel + Point(3.0, -2.0), has_touch)
  expect (saved_work(tab), text_of(tab, words)) == before
}

// "Point to the place" and "Cancel" are one button, which may stay where it is.
const pointing = css(".choices [aria-pressed]")

// This takes in each kind of button that changes what's on the page.
const tour: List<Text> = [
  "Borrowed", "Mine", "Show the true scene", "Borrowed", "Mine", "Study the rock", "Field guide",
  "Close", "Question 7", "7", "Next question", "Walking", "Question 3", pointing,
  pointing, "Measure", "Tag", "Watch the afternoon",
]

test "whichever button moves or goes as it's pressed, the second half of the press does nothing" {
  set_time_limit(180s)
  (width, height, has_touch) = each(
    (390, 800, true),
    (768, 900, true),
    (740, 360, true),
    (390, 800, false),
    (1140, 800, false),
  )
  tab = watch_timed(
    everyone(),
    starts: fitting_starts,
    window: (width, height),
    has_touch: has_touch,
  )
  var moved = 0
  for label in tour {
    tab.focus(label)
    wait(1s)
    (box, pixel) = (tab.bounding_box(label), middle_of(tab, label))
    press_at(tab, pixel, has_touch)
    if not tab.is_visible(label) or (tab.bounding_box(label).y - box.y).abs() > 4.0 {
      moved += 1
      expect_no_second_half(tab, pixel, has_touch, 150ms)
    }
  }

  expect moved >= 7
}

test "wherever a press closes the field guide, its second half does nothing for half a second" {
  set_time_limit(180s)
  has_touch = each(false, true)
  tab = watch_timed(everyone(), starts: fitting_starts, has_touch: has_touch)
  places: List<Point> = if each(false, true) {
    tab.click("Study the rock")
    [
      Point(1063.0, 377.0),
      Point(150.0, 330.0),
      middle_of(tab, "Measure"),
      middle_of(tab, "Blue chalk"),
    ]
  } else {
    [middle_of(tab, "Red’s start") - Point(200.0, 0.0), middle_of(tab, "Play")]
  }

  for pixel in places {
    for pause in [50ms, 450ms] {
      tab.click("Field guide")
      wait(1s)
      press_at(tab, pixel, has_touch)
      expect not tab.is_visible("Close")
      expect_no_second_half(tab, pixel, has_touch, pause)
      wait(1s)
    }
  }
}

test "a double press beside the field guide closes it, and only a later press tags what's there" {
  set_time_limit(120s)
  has_touch = each(false, true)
  (tab, beside) = (open_shelf(has_touch: has_touch), Point(1063.0, 377.0))
  store_tags(tab, [(Tag.white, Dig(1).slab.prints_of(5))])
  tab.click("Field guide")
  wait(1s)
  press_twice(tab, beside, has_touch)
  expect not tab.is_visible("Close")
  expect tab.texts("White chalk") == ["29"] and tab.texts("Red chalk") == [""]
  wait(1s)
  press_at(tab, beside, has_touch)
  expect tab.texts("White chalk") == ["28"] and tab.texts("Red chalk") == ["1"]
  expect (saved_work(tab) else "").contains(`[228,"red"]`)
}

test "a double press on Close tags nothing" {
  set_time_limit(120s)
  tab = open_shelf("/?shelf=2")
  tab.resize(1920, 1070)
  for button in ["Question 2", "Field guide"] { tab.click(button) }
  wait(1s)
  close = middle_of(tab, "Close")
  press_twice(tab, close, false)
  expect not tab.is_visible("Close") and tab.texts("Red chalk") == [""]
  wait(1s)
  press_at(tab, close, false)
  expect tab.texts("Red chalk") == ["1"]
}

test "a double press on Mine chooses it, and moves no start" {
  set_time_limit(120s)
  has_touch = each(true, false)
  tab = watch_timed(red_and_blue(), starts: [46, 55], has_touch: has_touch)
  tab.click("Borrowed")
  tab.resize(390, 800)
  wait(1s)
  press_twice(tab, middle_of(tab, "Mine"), has_touch)
  expect timing_of(tab) == "Mine" and starts_of(tab) == "Red 0:46 | Blue 0:55"
}

test "the second half of a press on the list under Follow moves no start" {
  set_time_limit(120s)
  tab = watch_timed(everyone(), starts: fitting_starts)
  (work, line) = (saved_work(tab), middle_of(tab, "Red’s start") + Point(150.0, 0.0))
  tab.click("Follow")
  wait(2s)
  tab.type("Follow", "Blue")
  for (pause, is_moved) in [(150ms, false), (1s, true)] {
    wait(pause)
    press_at(tab, line, false)
    expect (saved_work(tab) != work) == is_moved
  }
}

test "quick presses on buttons that stay put all count, and so do keys" {
  set_time_limit(120s)
  has_touch = each(false, true)
  tab = watch_timed(everyone(), starts: fitting_starts, window: (390, 800), has_touch: has_touch)
  for way in ["later", "later", "later", "earlier"] {
    press_at(tab, middle_of(tab, "Red a second {way}"), has_touch)
    wait(150ms)
  }

  expect tab.value("Red’s start") == "48"
  press_twice(tab, middle_of(tab, "Borrowed"), has_touch)
  tab.press_in("Mine", "enter")
  expect tab.value("Red’s start") == "48"
}

test "the rock ignores the pointer for 750 ms after Show me, wherever it's pressed" {
  set_time_limit(120s)
  (tab, prints) = (read_report(red_with_mistakes()), Dig(1).slab.prints)
  tab.click("Show me red’s mistakes")
  camera = camera_on(tab, prints[138].place())
  for (pause, tags, in_lens) in [(600ms, "35", "Sicklejaw"), (400ms, "36", "Spadebill")] {
    wait(pause)
    click_place(tab, camera, ball_of(prints[77]))
    expect tab.texts("Red chalk") == [tags] and text_of(tab, "#lens-note h2") == in_lens
  }
}

test "the second half of a double press on Show me, or on Hide mistakes, tags nothing" {
  set_time_limit(120s)
  (tab, prints) = (read_report(red_with_mistakes()), Dig(1).slab.prints)
  _ = show_mistakes(tab, :red, prints[138])
  is_hiding = each(false, true)
  if not is_hiding { tab.click("Watch the afternoon") }
  saved = saved_work(tab)
  tab.focus(if is_hiding { "Hide mistakes" } else { "Show me red’s mistakes" })
  for _ in 0..2 { tab.press("enter") }
  expect tab.is_visible("Hide mistakes") != is_hiding
  for (pause, is_tagged) in [(150ms, false), (1s, true)] {
    wait(pause)
    click_place(tab, camera_on(tab, prints[138].place()), ball_of(prints[77]))
    expect (saved_work(tab) != saved) == is_tagged
  }
}

test "a double press on the way to the rock doesn't tag the print that comes up under it" {
  set_time_limit(120s)
  has_touch = each(false, true)
  tab = watch_timed(the_pair(), has_touch: has_touch)
  tab.resize(740, 360)

  // The button is scrolled to where the two tracks will be, just past the middle of the rock.
  tracks = tab.bounding_box(css(".masthead")).height + 137.0
  choose_last_clash(tab)
  tab.scroll_by(css("html"), 0.0, middle_of(tab, "See it on the rock").y - tracks)
  (saved, button) = (saved_work(tab), middle_of(tab, "See it on the rock"))
  for (pause, is_tagged) in [(1s, false), (150ms, false), (1s, true)] {
    wait(pause)
    press_at(tab, button, has_touch)
    expect tab.is_visible(rock) and (saved_work(tab) != saved) == is_tagged
  }
}

expect [0, 1, 2, 3].map(count => is_first_click(count)) == [true, true, false, false]

const last_choice = css(".choices button", text: "7")

// In a window this wide, the headcount's last choice is in the same place as "Next question".
fn open_narrow_shelf(has_touch: Bool = false) -> BrowserTab {
  tab = open_shelf(has_touch: has_touch)
  tab.resize(700, 1000)
  tab
}

test "a double click on Next question doesn't answer that question" {
  set_time_limit(120s)
  tab = open_narrow_shelf()
  tab.click("Question 6")
  tab.click("The one at A")
  tab.point_at("Next question", 18.0, 16.0)
  tab.double_click("Next question")
  expect text_of(tab, "#prompt") == "How many animals crossed this shelf?"
  expect text_of(tab, ".pip").ends_with("✓ | 7")

  // A single click there does answer, so the double click can't have missed the button.
  wait(1s)
  click_here(tab)
  expect text_of(tab, ".pip").ends_with("✓ | ✗")
}

test "a double tap on Next question doesn't answer that question, and a later tap does" {
  set_time_limit(120s)
  tab = open_narrow_shelf(has_touch: true)
  tab.tap("Question 6")
  tab.tap("The one at A")
  (button, desk) = (tab.bounding_box("Next question"), tab.bounding_box(css(".desk")))
  for (pause, pips) in [(1s, "✓ | 7"), (150ms, "✓ | 7"), (1s, "✓ | ✗")] {
    wait(pause)
    tab.finger_down(css(".desk"), button.x - desk.x + 18.0, button.y - desk.y + 16.0)
    tab.finger_up()
    expect text_of(tab, ".pip").ends_with(pips)
  }
}

test "Enter pressed again and again on Next question answers nothing" {
  set_time_limit(120s)
  tab = open_shelf()
  tab.click("Walking")
  tab.focus("Next question")
  for _ in 0..3 { tab.press("enter") }
  expect tab.attribute("Question 2", "aria-current") == "step"
  expect text_of(tab, ".pip") == "✓ | 2 | 3 | 4 | 5 | 6 | 7"
}

test "a double click on an answer leaves its verdict showing" {
  set_time_limit(120s)
  tab = open_narrow_shelf()
  tab.click("Question 7")
  tab.point_at(last_choice, 16.0, 28.0)
  tab.double_click(last_choice)
  expect text_of(tab, "#verdict").starts_with("Not quite.")

  wait(1s)
  click_here(tab)
  expect tab.attribute("Question 1", "aria-current") == "step"
}

test "a double click that confirms a pick leaves its verdict showing" {
  set_time_limit(120s)
  tab = open_with_pick(3, 62)
  tab.double_click(confirm_button)
  expect text_of(tab, "#verdict").starts_with("Right.")
  expect tab.attribute("Question 3", "aria-current") == "step"
}

test "a double click that picks a print leaves its tag alone" {
  set_time_limit(120s)
  (tab, print) = (open_shelf(), Dig(1).slab.prints[168])
  tab.set_reduced_motion(false)
  click_print(tab, print)
  tab.click("Question 5")
  tab.click("Point to the place")
  point_to(tab, go_to(tab, print.place()), ball_of(print))
  wait(1s)
  tab.double_click(rock)
  tab.click(confirm_button)
  expect text_of(tab, ".pip") == "1 | 2 | 3 | 4 | ✓ | 6 | 7" and tab.texts("Red chalk") == ["1"]
}
