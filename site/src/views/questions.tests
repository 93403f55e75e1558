import test_tabs { BrowserTab, css, wait }
import ../pictures { color_of }
import ../rules/dig { Dig }
import ../rules/plane
import ../rules/question { Answer }
import ../rules/truth
import ../visitor { click_print, confirm_button, go_to, is_unanswered, open_shelf, text_of }

with test_tabs

fn give(tab: BrowserTab, dig: Dig, answer: Answer) {
  if answer is :print(print) {
    tab.click("Point to the place")
    click_print(tab, dig.slab.prints[print])
    tab.click(confirm_button)
  } else {
    tab.click(css(".choices button", text: wording.label(answer)))
  }
}

test "what really happened is the right answer to every question" {
  set_time_limit(120s)
  (tab, dig) = (open_shelf(), Dig(1))
  for index, puzzle in dig.puzzles {
    if index > 0 { tab.click("Next question") }
    expect text_of(tab, "#prompt") == wording.prompt(dig.slab.prints, puzzle.question)
    give(tab, dig, truth.answer(dig.slab, puzzle.question) else panic("it happened"))
    expect text_of(tab, "#verdict").starts_with("Right.")
  }

  expect text_of(tab, "#score") == "You read {dig.puzzles.size} of {dig.puzzles.size} right."
  expect tab.is_disabled("Undo")
}

test "a wrong answer stands, even after a reload" {
  set_time_limit(120s)
  (tab, dig) = (open_shelf(), Dig(1))
  tab.click("Question {dig.puzzles.size}")
  give(tab, dig, :count(2))
  expect text_of(tab, "#verdict").starts_with("Not quite. There are 6 kinds of print")
  tab.reload()
  expect text_of(tab, ".pip").ends_with("| ✗")
  tab.click("Question {dig.puzzles.size}")
  expect text_of(tab, ".choices button") == "Next question"
  tab.click("Next question")
  expect tab.attribute("Question 1", "aria-current") == "step"
}

test "leaving a question while pointing answers nothing" {
  set_time_limit(120s)
  (tab, dig) = (open_shelf(), Dig(1))
  run = dig.puzzles.find_where(puzzle => puzzle.question is :bolt(_)) else panic("there's a run")
  tab.click("Question {run + 1}")
  tab.click("Point to the place")
  tab.click("Question 1")
  click_print(tab, dig.slab.prints[20])
  expect is_unanswered(tab) and tab.texts("Red chalk") == ["1"]
}

test "pointing at the wrong print is left out of the score" {
  set_time_limit(120s)
  (tab, dig) = (open_shelf(), Dig(1))
  for index, puzzle in dig.puzzles {
    if index > 0 { tab.click("Next question") }
    is_pointed = puzzle.finding.answer is :print(_)
    give(
      tab,
      dig,
      if is_pointed { :print(puzzle.question.flags()[0]) } else { puzzle.finding.answer },
    )
  }

  expect text_of(tab, ".pip") == "✓ | ✓ | ✗ | ✓ | ✗ | ✓ | ✓"
  expect text_of(tab, "#score") == "You read 5 of 7 right."
  tab.click("See it happen")
  expect tab.is_visible("Show the true scene")
}

test "pointing asks for the animal's own print, since another's at the same place is wrong" {
  set_time_limit(120s)
  (tab, prints) = (open_shelf("/?shelf=9"), Dig(9).slab.prints)
  tab.click("Question 5")
  tab.click("Point to the place")
  asked = text_of(tab, ".choices strong")
  expect prints[205].covers(prints[187].place()) and Dig(9).puzzles[4].finding.accepts(:print(187))
  click_print(tab, prints[205])
  tab.click(confirm_button)
  expect text_of(tab, "#verdict").starts_with("Not quite.")
  expect asked == "Now click one of its prints there."
}

test "a slip onto another animal's print can be put right before it's the answer" {
  set_time_limit(120s)
  (tab, prints) = (open_shelf("/?shelf=9"), Dig(9).slab.prints)
  tab.click("Question 5")
  tab.click("Point to the place")
  click_print(tab, prints[205])
  expect is_unanswered(tab)
  expect text_of(tab, "#pick").starts_with("Picked: Sicklejaw. A right foot")
  click_print(tab, prints[190])
  expect text_of(tab, "#pick").starts_with("Picked: Reedrunner. A right foot")
  tab.click(confirm_button)
  expect text_of(tab, "#verdict").starts_with("Right.") and tab.texts("Red chalk") == [""]
}

test "no tool takes an answer back" {
  set_time_limit(120s)
  (tab, dig) = (open_shelf(), Dig(1))
  click_print(tab, dig.slab.prints[20])
  give(tab, dig, :gait(:running))
  for button in ["Rub out red", "Undo", "Undo", "Watch the afternoon", "Show the true scene"] {
    tab.click(button)
  }

  tab.reload()
  expect text_of(tab, ".pip") == "✗ | 2 | 3 | 4 | 5 | 6 | 7" and tab.texts("Red chalk") == [""]
}

test "of two tabs that are pointing at once, the first to answer counts" {
  set_time_limit(120s)
  (first, second, dig) = (open_shelf(), open_shelf(), Dig(1))
  for tab in [first, second] {
    tab.click("Question 3")
    tab.click("Point to the place")
  }

  click_print(first, dig.slab.prints[20])
  click_print(second, dig.slab.prints[dig.puzzles[2].finding.evidence[0]])
  first.click(confirm_button)
  wait(100ms)

  // That ends the second tab's pointing too, so its chalk works again.
  expect text_of(second, ".choices button") == "Next question"
  click_print(second, dig.slab.prints[20])
  expect second.texts("Red chalk") == ["1"]
  second.click("Question 1")
  give(second, dig, :gait(:walking))
  wait(100ms)
  for tab in [first, second] { expect text_of(tab, ".pip") == "✓ | 2 | ✗ | 4 | 5 | 6 | 7" }
}

test "the prints that settle a question are ringed once it's answered, and not before" {
  set_time_limit(120s)
  (tab, dig) = (open_shelf(), Dig(1))
  for is_answered in [false, true] {
    if is_answered { tab.click("Running") }
    for print in dig.puzzles[0].finding.evidence.map(index => dig.slab.prints[index]) {
      camera = go_to(tab, print.place())
      ring = print.place() - plane.Point(0.6 * print.length + 4.0 / camera.scale(), 0.0)
      color = color_of(tab, camera, ring)
      expect (color.r > color.g + 100) == is_answered
    }
  }
}
