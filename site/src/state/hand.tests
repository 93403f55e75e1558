// Pointing at a print to answer a question. On shelf 1, print 171 answers question 5.
import test_tabs { BrowserTab, css, wait }
import ../pictures { has_diamond, rock }
import ../rules/dig { Dig }
import ../rules/print { Print }
import ../visitor {
  ball_of, click_here, click_print, confirm_button, go_to, open_shelf, open_with_pick, point_to,
  saved_work, text_of,
}

with test_tabs

type Touch = click | double_click | tap | double_tap | enter

fn touch_by(tab: BrowserTab, way: Touch, print: Print) {
  pixel = go_to(tab, print.place()).pixel_of(ball_of(print))
  tab.point_at(rock, pixel.x, pixel.y)
  match way {
    :click => click_here(tab)
    :double_click => tab.double_click(rock)
    :enter => tab.press_in(rock, "enter")
    :tap | :double_tap => for _ in 0..(if way == :tap { 1 } else { 2 }) {
      tab.finger_down(rock, pixel.x, pixel.y)
      tab.finger_up()
    }
  }
}

test "however she touches prints while pointing, nothing is saved until she confirms the last" {
  set_time_limit(120s)
  (in_hand, way) = (each("Tag", "Measure"), each(Touch.all))
  (tab, prints) = (open_shelf(has_touch: way is :tap | :double_tap), Dig(1).slab.prints)
  for button in [in_hand, "Question 5", "Point to the place"] { tab.click(button) }
  untouched = text_of(tab, ".kit")

  // Prints 147 and 155 are the ends of a stride, which the tape would keep.
  for index in [147, 155, 171] {
    touch_by(tab, way, prints[index])
    expect saved_work(tab) is none and text_of(tab, ".kit") == untouched
    expect text_of(tab, "#pick") == "Picked: {tab.texts(css("#lens-note > *")).join(". ")}"
  }

  tab.click(confirm_button)
  expect text_of(tab, ".pip") == "1 | 2 | 3 | 4 | ✓ | 6 | 7" and text_of(tab, ".kit") == untouched

  // The tool is hers again.
  wait(1s)
  touch_by(tab, :click, prints[171])
  expect text_of(tab, ".kit") != untouched
}

test "a pick stays while she points at other prints" {
  set_time_limit(120s)
  (tab, prints) = (open_with_pick(3, 62), Dig(1).slab.prints)
  (frame, named) = (go_to(tab, prints[62].place()), text_of(tab, "#pick"))
  point_to(tab, frame, ball_of(prints[56]))
  expect text_of(tab, "#pick") == named
  expect has_diamond(tab, frame, prints[62]) and not has_diamond(tab, frame, prints[56])
  tab.click(confirm_button)
  expect text_of(tab, "#verdict").starts_with("Right.")
}

test "picking another print moves the mark, and a wrong pick that's confirmed outlasts a reload" {
  set_time_limit(120s)
  (tab, prints) = (open_with_pick(3, 62), Dig(1).slab.prints)
  click_print(tab, prints[56])
  frame = go_to(tab, prints[56].place())
  expect has_diamond(tab, frame, prints[56]) and not has_diamond(tab, frame, prints[62])
  tab.click(confirm_button)
  expect text_of(tab, "#verdict").starts_with("Not quite.")
  tab.reload()
  tab.click("Question 3")
  expect text_of(tab, "#verdict").starts_with("Not quite.")
}

test "however small the window, the whole rock is in it beside the button" {
  set_time_limit(120s)
  (width, height) = each((390, 800), (360, 560), (844, 390), (970, 700), (1280, 320))
  tab = open_with_pick(3, 62)
  tab.resize(width, height)
  tab.scroll_by(css(".lens"), 0.0, 1000.0)
  wait(100ms)
  (button, box) = (tab.bounding_box(confirm_button), tab.bounding_box(rock))
  expect 0.0 <= box.y and box.y + box.height <= button.y <= F64(height) - button.height
  expect not tab.overflows_horizontally(css("html"))

  tab.double_click(confirm_button)
  expect text_of(tab, "#verdict").starts_with("Right.")
}

test "whatever ends pointing drops the pick" {
  set_time_limit(120s)
  (tab, print) = (open_with_pick(5, 171), Dig(1).slab.prints[171])
  match each("escape", "ctrl+z", "reload", "room", "question", "Cancel", "Measure", "Blue chalk") {
    "escape" => tab.press("escape")
    "ctrl+z" => tab.press("ctrl+z")
    "reload" => {
      tab.reload()
      tab.click("Question 5")
    }
    "room" => for room in ["Watch the afternoon", "Study the rock"] { tab.click(room) }
    "question" => for number in [3, 5] { tab.click("Question {number}") }
    button => tab.click(button)
  }

  expect not has_diamond(tab, go_to(tab, print.place()), print)
  tab.click("Point to the place")
  expect tab.is_disabled(confirm_button) and saved_work(tab) is none
}
