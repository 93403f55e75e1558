import test_tabs { wait }
import ../rules/dig { Dig }
import ../rules/edition { storage_key }
import ../visitor { click_print, open_shelf, text_of }

with test_tabs

test "each shelf has its own address and its own tags" {
  set_time_limit(120s)
  tab = open_shelf()
  expect tab.is_disabled("Previous shelf")
  click_print(tab, Dig(1).slab.prints[20])
  tab.click("Next shelf")
  wait(1s)
  expect tab.address() == "/?shelf=2" and text_of(tab, "#shelf") == "Shelf 2"
  expect tab.texts("Red chalk") == [""] and tab.is_disabled("Undo")
  tab.back()
  wait(1s)
  expect text_of(tab, "#shelf") == "Shelf 1" and tab.texts("Red chalk") == ["1"]
}

test "an address that names no shelf opens the first, and saved marks on no print are left out" {
  set_time_limit(120s)
  tab = open_shelf("/?shelf=61")
  marks = `{"tags":[[3,"red"],[9999,"red"]],"tapes":[{"from":1,"to":9999}]}`
  tab.store(:local, storage_key, `{"by_shelf":[[1,{"marks":` + marks + `}]]}`)
  wait(100ms)
  expect text_of(tab, "#shelf") == "Shelf 1" and tab.texts("Red chalk") == ["1"]
}

test "the last shelf has no next, and an address with no shelf's number opens the first" {
  set_time_limit(120s)
  tab = open_shelf("/?shelf=60")
  expect tab.is_disabled("Next shelf") and tab.is_enabled("Previous shelf")
  for address in ["/?shelf=0", "/?shelf=abc"] {
    tab.visit(address)
    expect text_of(tab, "#shelf") == "Shelf 1"
  }
}

test "the field guide names the four species, explains timing and mistakes, and closes again" {
  tab = open_shelf()
  tab.click("Field guide")
  expect text_of(tab, ".species strong") == "Sicklejaw | Spadebill | Reedrunner | Mudthumper"
  expect text_of(tab, ".lore").contains("set Timing to Mine")
  expect text_of(tab, ".lore").contains("A print that you missed glows")
  expect text_of(tab, ".lore").contains("no patch of it 4 cm across")
  tab.press("escape")
  expect text_of(tab, ".species strong") == ""
}
