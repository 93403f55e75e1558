// Pointing at a print to answer a question. On shelf 1, print 171 answers question 5.
import test_tabs { BrowserTab, css, wait }
import ../pictures { color_of, rock }
import ../rules/camera { Camera }
import ../rules/dig { Dig }
import ../rules/plane { Point }
import ../rules/print { Print }
import ../visitor {
  ball_of, click_here, click_print, confirm_button, go_to, is_unanswered, middle_of, open_shelf,
  open_with_pick, pan, point_to, saved_work, text_of, zoom_to,
}

with test_tabs

type Touch = click | double_click | tap | double_tap | enter

fn touch_by(tab: BrowserTab, way: Touch, print: Print) {
  pixel = go_to(tab, print.place()).pixel_of(ball_of(print))
  tab.point_at(rock, pixel.x, pixel.y)
  match way {
    :click => click_here(tab)
    :double_click => tab.double_click(rock)
    :enter => tab.press_in(rock, "enter")
    :tap | :double_tap => for _ in 0..(if way == :tap { 1 } else { 2 }) {
      tab.finger_down(rock, pixel.x, pixel.y)
      tab.finger_up()
    }
  }
}

test "however she touches prints while pointing, nothing is saved until she confirms the last" {
  set_time_limit(120s)
  (in_hand, way) = (each("Tag", "Measure"), each(Touch.all))
  (tab, prints) = (open_shelf(has_touch: way is :tap | :double_tap), Dig(1).slab.prints)
  for button in [in_hand, "Question 5", "Point to the place"] { tab.click(button) }
  untouched = text_of(tab, ".kit")

  // Prints 147 and 155 are the ends of a stride, which the tape would keep.
  for index in [147, 155, 171] {
    touch_by(tab, way, prints[index])
    expect saved_work(tab) is none and text_of(tab, ".kit") == untouched
    expect text_of(tab, "#pick") == "Picked: {tab.texts(css("#lens-note > *")).join(". ")}"
  }

  tab.click(confirm_button)
  expect text_of(tab, ".pip") == "1 | 2 | 3 | 4 | ✓ | 6 | 7" and text_of(tab, ".kit") == untouched

  // The tool is hers again.
  wait(1s)
  touch_by(tab, :click, prints[171])
  expect text_of(tab, ".kit") != untouched
}

// This looks for the left corner of the pick's diamond.
fn is_marked(tab: BrowserTab, frame: Camera, print: Print) -> Bool {
  corner = print.place() - Point(0.85 * print.length + 9.5 / frame.scale(), 0.0)
  color = color_of(tab, frame, corner)
  color.b > color.r + 100
}

test "a pick stays while she points at other prints" {
  set_time_limit(120s)
  (tab, prints) = (open_with_pick(3, 62), Dig(1).slab.prints)
  (frame, named) = (go_to(tab, prints[62].place()), text_of(tab, "#pick"))
  point_to(tab, frame, ball_of(prints[56]))
  expect text_of(tab, "#pick") == named
  expect is_marked(tab, frame, prints[62]) and not is_marked(tab, frame, prints[56])
  tab.click(confirm_button)
  expect text_of(tab, "#verdict").starts_with("Right.")
}

test "picking another print moves the mark, and a wrong pick that's confirmed outlasts a reload" {
  set_time_limit(120s)
  (tab, prints) = (open_with_pick(3, 62), Dig(1).slab.prints)
  click_print(tab, prints[56])
  frame = go_to(tab, prints[56].place())
  expect is_marked(tab, frame, prints[56]) and not is_marked(tab, frame, prints[62])
  tab.click(confirm_button)
  expect text_of(tab, "#verdict").starts_with("Not quite.")
  tab.reload()
  tab.click("Question 3")
  expect text_of(tab, "#verdict").starts_with("Not quite.")
}

test "a pick that's out of sight is brought back, and only a later press answers with it" {
  set_time_limit(120s)
  (tab, print) = (open_with_pick(5, 171), Dig(1).slab.prints[171])
  var frame = go_to(tab, Point(0.0, 0.0))
  expect not frame.shows(print.place(), margin: 1.0)
  match each("click", "double click", "held Enter") {
    "click" => tab.click(confirm_button)
    "double click" => tab.double_click(confirm_button)
    else => {
      tab.focus(confirm_button)
      tab.key_down("enter")
      tab.key_repeat("enter")
      tab.key_up("enter")
    }
  }

  frame.look_at(print.place())
  expect is_unanswered(tab) and is_marked(tab, frame, print)
  tab.click(confirm_button)
  expect text_of(tab, "#verdict").starts_with("Right.")
}

test "a pick that's behind the zoom buttons is out of sight" {
  set_time_limit(120s)
  (tab, print) = (open_with_pick(5, 171), Dig(1).slab.prints[171])
  var frame = zoom_to(tab, print.place())
  box = tab.bounding_box(rock)
  behind = middle_of(tab, "Zoom out") - Point(box.x, box.y)
  pan(tab, edit frame, print.place(), behind)
  expect frame.pixel_of(print.place()).distance_to(behind) < 2.0

  tab.click(confirm_button)
  expect is_unanswered(tab)
  tab.click(confirm_button)
  expect text_of(tab, "#verdict").starts_with("Right.")
}

test "a pick in the shelf's last corner can be brought out from behind the zoom buttons" {
  set_time_limit(120s)
  tab = open_with_pick(5, 199)
  tab.resize(844, 390)
  tab.scroll_by(rock, 5000.0, 0.0)
  for is_answered in [false, true] {
    tab.click(confirm_button)
    expect is_unanswered(tab) != is_answered
  }
}

test "however small the window, the whole rock is in it beside the button" {
  set_time_limit(120s)
  (width, height) = each((390, 800), (360, 560), (844, 390), (970, 700), (1280, 320))
  tab = open_with_pick(3, 62)
  tab.resize(width, height)
  tab.scroll_by(css(".lens"), 0.0, 1000.0)
  wait(100ms)
  (button, box) = (tab.bounding_box(confirm_button), tab.bounding_box(rock))
  expect 0.0 <= box.y and box.y + box.height <= button.y <= F64(height) - button.height
  expect not tab.overflows_horizontally(css("html"))

  tab.double_click(confirm_button)
  expect text_of(tab, "#verdict").starts_with("Right.")
}

test "whatever ends pointing drops the pick" {
  set_time_limit(120s)
  (tab, print) = (open_with_pick(5, 171), Dig(1).slab.prints[171])
  match each("escape", "ctrl+z", "reload", "room", "question", "Cancel", "Measure", "Blue chalk") {
    "escape" => tab.press("escape")
    "ctrl+z" => tab.press("ctrl+z")
    "reload" => {
      tab.reload()
      tab.click("Question 5")
    }
    "room" => for room in ["Watch the afternoon", "Study the rock"] { tab.click(room) }
    "question" => for number in [3, 5] { tab.click("Question {number}") }
    button => tab.click(button)
  }

  expect not is_marked(tab, go_to(tab, print.place()), print)
  tab.click("Point to the place")
  expect tab.is_disabled(confirm_button) and saved_work(tab) is none
}
