import test_tabs { css, wait }
import ../pictures { rock }
import ../visitor { confirm_button, open_shelf, saved_work, text_of }

with test_tabs

test "prints can be tagged and measured from the keyboard" {
  tab = open_shelf()
  for key in ["n", "enter", "n", "enter", "n", "c", "enter", "p", "enter"] { tab.press(key) }
  expect tab.texts("Red chalk") == ["1"] and tab.texts("Blue chalk") == ["2"]
  tab.press("ctrl+z")
  expect tab.texts("Red chalk") == ["2"]

  for key in ["m", "enter"] { tab.press(key) }
  expect text_of(tab, "#tape-note").starts_with("Now click")
  tab.press("escape")
  expect text_of(tab, "#tape-note").starts_with("A stride goes from")
}

test "Enter brings a ringed print back into view before it picks it" {
  set_time_limit(120s)
  tab = open_shelf()
  tab.click("Question 5")
  tab.click("Point to the place")
  for _ in 0..8 { tab.press_in(rock, "right") }
  tab.press("enter")
  expect tab.is_disabled(confirm_button)
  tab.press("enter")
  expect text_of(tab, ".pip") == "1 | 2 | 3 | 4 | 5 | 6 | 7"
  tab.press_in(confirm_button, "enter")
  expect text_of(tab, ".pip") == "1 | 2 | 3 | 4 | ✗ | 6 | 7"
}

test "Enter brings back a ringed print that she has scrolled away from, and only then tags it" {
  set_time_limit(120s)
  tab = open_shelf()
  tab.resize(600, 500)
  wait(1s)
  tab.press("n")
  tab.scroll_by(css(".kit"), 0.0, 5000.0)
  wait(1s)
  expect tab.bounding_box(rock).y + tab.bounding_box(rock).height < 0.0
  tab.press("enter")
  expect saved_work(tab) is none and tab.bounding_box(rock).y >= -1.0
  tab.press("enter")
  expect (saved_work(tab) else "").contains(`"tags":[[102,"red"]]`)
}
