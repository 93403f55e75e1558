import test_tabs { BrowserTab, css, wait }
import ../pictures { color_of, rock }
import ../rules/dig { Dig }
import ../rules/plane
import ../rules/question { Answer }
import ../rules/truth
import ../visitor { ball_of, click_here, click_print, go_to, open_shelf, point_to, text_of }

with test_tabs

fn give(tab: BrowserTab, dig: Dig, answer: Answer) {
  if answer is :print(print) {
    tab.click("Point to the place")
    click_print(tab, dig.slab.prints[print])
    tab.click("Answer with this print")
  } else {
    tab.click(css(".choices button", text: wording.label(answer)))
  }
}

test "what really happened is the right answer to every question" {
  set_time_limit(120s)
  (tab, dig) = (open_shelf(), Dig(1))
  for index, puzzle in dig.puzzles {
    if index > 0 { tab.click("Next question") }
    expect text_of(tab, "#prompt") == wording.prompt(dig.slab.prints, puzzle.question)
    give(tab, dig, truth.answer(dig.slab, puzzle.question) else panic("it happened"))
    expect text_of(tab, "#verdict").starts_with("Right.")
  }

  expect text_of(tab, "#score") == "You read {dig.puzzles.size} of {dig.puzzles.size} right."
  expect tab.is_disabled("Undo")
}

test "a wrong answer stands, even after a reload" {
  set_time_limit(120s)
  (tab, dig) = (open_shelf(), Dig(1))
  tab.click("Question {dig.puzzles.size}")
  give(tab, dig, :count(2))
  expect text_of(tab, "#verdict").starts_with("Not quite. There are 6 kinds of print")
  tab.reload()
  expect text_of(tab, ".pip").ends_with("| ✗")
  tab.click("Question {dig.puzzles.size}")
  expect text_of(tab, ".choices button") == "Next question"
  tab.click("Next question")
  expect tab.attribute("Question 1", "aria-current") == "step"
}

test "leaving a question while pointing answers nothing" {
  set_time_limit(120s)
  (tab, dig) = (open_shelf(), Dig(1))
  run = dig.puzzles.find_where(puzzle => puzzle.question is :bolt(_)) else panic("there's a run")
  tab.click("Question {run + 1}")
  tab.click("Point to the place")
  tab.click("Question 1")
  click_print(tab, dig.slab.prints[20])
  expect tab.count(css(".pip.right, .pip.wrong")) == 0 and tab.texts("Red chalk") == ["1"]
}

test "pointing at the wrong print is left out of the score" {
  set_time_limit(120s)
  (tab, dig) = (open_shelf(), Dig(1))
  for index, puzzle in dig.puzzles {
    if index > 0 { tab.click("Next question") }
    is_pointed = puzzle.finding.answer is :print(_)
    give(
      tab,
      dig,
      if is_pointed { :print(puzzle.question.flags()[0]) } else { puzzle.finding.answer },
    )
  }

  expect text_of(tab, ".pip") == "✓ | ✓ | ✗ | ✓ | ✗ | ✓ | ✓"
  expect text_of(tab, "#score") == "You read 5 of 7 right."
  tab.click("See it happen")
  expect tab.is_visible("Show the true scene")
}

test "pointing asks for the animal's own print, since another's at the same place is wrong" {
  set_time_limit(120s)
  (tab, prints) = (open_shelf("/?shelf=9"), Dig(9).slab.prints)
  tab.click("Question 5")
  tab.click("Point to the place")
  asked = text_of(tab, ".choices strong")
  expect prints[205].covers(prints[187].place()) and Dig(9).puzzles[4].finding.accepts(:print(187))
  click_print(tab, prints[205])
  tab.click("Answer with this print")
  expect text_of(tab, "#verdict").starts_with("Not quite.")
  expect asked == "Now click one of its prints there."
}

test "a slip onto another animal's print can be put right before it's the answer" {
  set_time_limit(120s)
  (tab, prints) = (open_shelf("/?shelf=9"), Dig(9).slab.prints)
  tab.click("Question 5")
  tab.click("Point to the place")
  click_print(tab, prints[205])
  expect tab.count(css(".pip.right, .pip.wrong")) == 0
  expect text_of(tab, "#pick").starts_with("Picked: Sicklejaw. A right foot")
  click_print(tab, prints[190])
  expect text_of(tab, "#pick").starts_with("Picked: Reedrunner. A right foot")
  tab.click("Answer with this print")
  expect text_of(tab, "#verdict").starts_with("Right.") and tab.texts("Red chalk") == [""]
}

test "no tool takes an answer back" {
  set_time_limit(120s)
  (tab, dig) = (open_shelf(), Dig(1))
  click_print(tab, dig.slab.prints[20])
  give(tab, dig, :gait(:running))
  for button in ["Rub out red", "Undo", "Undo", "Watch the afternoon", "Show the true scene"] {
    tab.click(button)
  }

  tab.reload()
  expect text_of(tab, ".pip") == "✗ | 2 | 3 | 4 | 5 | 6 | 7" and tab.texts("Red chalk") == [""]
}

test "of two tabs that are pointing at once, the first to answer counts" {
  set_time_limit(120s)
  (first, second, dig) = (open_shelf(), open_shelf(), Dig(1))
  for tab in [first, second] {
    tab.click("Question 3")
    tab.click("Point to the place")
  }

  click_print(first, dig.slab.prints[20])
  click_print(second, dig.slab.prints[dig.puzzles[2].finding.evidence[0]])
  first.click("Answer with this print")
  wait(100ms)

  // That ends the second tab's pointing too, so its chalk works again.
  expect text_of(second, ".choices button") == "Next question"
  click_print(second, dig.slab.prints[20])
  expect second.texts("Red chalk") == ["1"]
  second.click("Question 1")
  give(second, dig, :gait(:walking))
  wait(100ms)
  for tab in [first, second] { expect text_of(tab, ".pip") == "✓ | 2 | ✗ | 4 | 5 | 6 | 7" }
}

const last_choice = css(".choices button", text: "7")

// In a window this wide, the headcount's last choice is in the same place as "Next question".
fn open_narrow_shelf(has_touch: Bool = false) -> BrowserTab {
  tab = open_shelf(has_touch: has_touch)
  tab.resize(700, 1000)
  tab
}

test "a double click on Next question doesn't answer that question" {
  set_time_limit(120s)
  tab = open_narrow_shelf()
  tab.click("Question 6")
  tab.click("The one at A")
  tab.point_at("Next question", 18.0, 16.0)
  tab.double_click("Next question")
  expect text_of(tab, "#prompt") == "How many animals crossed this shelf?"
  expect text_of(tab, ".pip").ends_with("✓ | 7")

  // A single click there does answer, so the double click can't have missed the button.
  wait(1s)
  click_here(tab)
  expect text_of(tab, ".pip").ends_with("✓ | ✗")
}

test "a double tap on Next question doesn't answer that question, and a later tap does" {
  set_time_limit(120s)
  tab = open_narrow_shelf(has_touch: true)
  tab.tap("Question 6")
  tab.tap("The one at A")
  (button, desk) = (tab.bounding_box("Next question"), tab.bounding_box(css(".desk")))
  for (pause, pips) in [(1s, "✓ | 7"), (150ms, "✓ | 7"), (1s, "✓ | ✗")] {
    wait(pause)
    tab.finger_down(css(".desk"), button.x - desk.x + 18.0, button.y - desk.y + 16.0)
    tab.finger_up()
    expect text_of(tab, ".pip").ends_with(pips)
  }
}

test "a double click on an answer leaves its verdict showing" {
  set_time_limit(120s)
  tab = open_narrow_shelf()
  tab.click("Question 7")
  tab.point_at(last_choice, 16.0, 28.0)
  tab.double_click(last_choice)
  expect text_of(tab, "#verdict").starts_with("Not quite.")

  wait(1s)
  click_here(tab)
  expect tab.attribute("Question 1", "aria-current") == "step"
}

test "a double click that picks a print leaves its tag alone" {
  set_time_limit(120s)
  (tab, print) = (open_shelf(), Dig(1).slab.prints[168])
  tab.set_reduced_motion(false)
  click_print(tab, print)
  tab.click("Question 5")
  tab.click("Point to the place")
  point_to(tab, go_to(tab, print.place()), ball_of(print))
  wait(1s)
  tab.double_click(rock)
  tab.click("Answer with this print")
  expect text_of(tab, ".pip") == "1 | 2 | 3 | 4 | ✓ | 6 | 7" and tab.texts("Red chalk") == ["1"]
}

test "Enter pressed again and again on Next question answers nothing" {
  set_time_limit(120s)
  tab = open_shelf()
  tab.click("Walking")
  tab.focus("Next question")
  for _ in 0..3 { tab.press("enter") }
  expect tab.attribute("Question 2", "aria-current") == "step"
  expect text_of(tab, ".pip") == "✓ | 2 | 3 | 4 | 5 | 6 | 7"
}

test "the prints that settle a question are ringed once it's answered, and not before" {
  set_time_limit(120s)
  (tab, dig) = (open_shelf(), Dig(1))
  for is_answered in [false, true] {
    if is_answered { tab.click("Running") }
    for print in dig.puzzles[0].finding.evidence.map(index => dig.slab.prints[index]) {
      camera = go_to(tab, print.place())
      ring = print.place() - plane.Point(0.6 * print.length + 4.0 / camera.scale(), 0.0)
      color = color_of(tab, camera, ring)
      expect (color.r > color.g + 100) == is_answered
    }
  }
}
