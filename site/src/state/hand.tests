// Pointing at a print to answer a question. On shelf 1, print 171 answers question 5.
import test_tabs { BrowserTab, css, wait }
import ../rules/dig { Dig }
import ../rules/edition { storage_key }
import ../rules/print { Print }
import ../visitor { ball_of, go_to, open_shelf, rock, text_of }

with test_tabs

const confirm_button = "Answer with this print"

type Touch = click | double_click | tap | double_tap | enter

fn touch_by(tab: BrowserTab, way: Touch, print: Print) {
  pixel = go_to(tab, print.place()).pixel_of(ball_of(print))
  tab.point_at(rock, pixel.x, pixel.y)
  match way {
    :click => {
      tab.pointer_down()
      tab.pointer_up()
    }
    :double_click => tab.double_click(rock)
    :enter => tab.press_in(rock, "enter")
    :tap | :double_tap => for _ in 0..(if way == :tap { 1 } else { 2 }) {
      tab.finger_down(rock, pixel.x, pixel.y)
      tab.finger_up()
    }
  }
}

test "however she touches prints while pointing, nothing is saved until she confirms the last" {
  set_time_limit(120s)
  (in_hand, way) = (each("Tag", "Measure"), each(Touch.all))
  (tab, prints) = (open_shelf(has_touch: way is :tap | :double_tap), Dig(1).slab.prints)
  for button in [in_hand, "Question 5", "Point to the place"] { tab.click(button) }
  untouched = text_of(tab, ".kit")

  // Prints 147 and 155 are the ends of a stride, which the tape would keep.
  for index in [147, 155, 171] {
    touch_by(tab, way, prints[index])
    expect tab.stored(:local, storage_key) is none and text_of(tab, ".kit") == untouched
    expect text_of(tab, "#pick") == "Picked: {tab.texts(css("#lens-note > *")).join(". ")}"
  }

  tab.click(confirm_button)
  expect text_of(tab, ".pip") == "1 | 2 | 3 | 4 | ✓ | 6 | 7" and text_of(tab, ".kit") == untouched

  // The tool is hers again.
  wait(1s)
  touch_by(tab, :click, prints[171])
  expect text_of(tab, ".kit") != untouched
}
