import test_tabs
import ../visitor { open_shelf, text_of }

with test_tabs

test "prints can be tagged and measured from the keyboard" {
  tab = open_shelf()
  for key in ["n", "enter", "n", "enter", "n", "c", "enter", "p", "enter"] { tab.press(key) }
  expect tab.texts("Red chalk") == ["1"] and tab.texts("Blue chalk") == ["2"]
  tab.press("ctrl+z")
  expect tab.texts("Red chalk") == ["2"]

  for key in ["m", "enter"] { tab.press(key) }
  expect text_of(tab, "#tape-note").starts_with("Now click")
  tab.press("escape")
  expect text_of(tab, "#tape-note").starts_with("A stride goes from")
}
