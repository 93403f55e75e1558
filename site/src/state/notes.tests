import test_tabs { open_blank_tab, wait }
import ../rules/dig { Dig }
import ../visitor { click_print, open_shelf, saved_work, text_of }

with test_tabs

test "work from the earlier edition is kept, but for an answer to a question that was replaced" {
  set_time_limit(120s)
  answers = `[[1,{"side":"left"}],[2,{"print":0}]]`
  book = `{"marks":{"tags":[[3,"red"]]},"guesses":` + answers + `}`
  written = `{"by_shelf":[[23,` + book + `],[24,` + book + `]]}`
  tab = open_blank_tab()
  tab.store(:local, "notebooks", written)
  tab.visit("/?shelf=23")
  expect text_of(tab, ".pip").starts_with("1 | 2 | ✗ | 4") and tab.texts("Red chalk") == ["1"]

  tab.click("Question 2")
  tab.click("Left")
  tab.reload()
  expect text_of(tab, ".pip").starts_with("1 | ✓ | ✗ | 4") and tab.texts("Red chalk") == ["1"]
  tab.visit("/?shelf=24")
  expect text_of(tab, ".pip").starts_with("1 | ✗ | ✗ | 4") and tab.texts("Red chalk") == ["1"]
  expect tab.stored(:local, "notebooks") == written and saved_work(tab) is not none
}

test "Undo brings back a rubbed out color after an answer on another shelf, in another tab" {
  set_time_limit(120s)
  (tab, other) = (open_shelf(), open_shelf("/?shelf=2"))
  click_print(tab, Dig(1).slab.prints[20])
  tab.click("Rub out red")
  other.click("Running")
  wait(100ms)
  expect tab.is_enabled("Undo")
  tab.click("Undo")
  expect tab.texts("Red chalk") == ["1"]
}

type Deed = answer | see_truth | tag

test "Undo lasts until another tab changes the same shelf's marks, and never undoes that tab's work" {
  set_time_limit(120s)
  (number, deed) = (each(1, 2), each(Deed.all))
  (tab, other) = (open_shelf(), open_shelf("/?shelf={number}"))
  click_print(tab, Dig(1).slab.prints[20])
  tab.click("Rub out red")
  match deed {
    :answer => other.click("Running")
    :see_truth => for button in ["Watch the afternoon", "Show the true scene", "Pause"] {
      other.click(button)
    }
    :tag => for key in ["c", "n", "enter"] { other.press(key) }
  }

  wait(100ms)
  tab.press("ctrl+z")
  wait(100ms)
  expect tab.texts("Red chalk") == [if (number, deed) == (1, :tag) { "" } else { "1" }]
  expect match deed {
    :answer => not text_of(other, ".pip").starts_with("1")
    :see_truth => other.is_visible("Next event")
    :tag => other.texts("Blue chalk") == ["1"]
  }
}
