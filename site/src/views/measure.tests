import test_tabs { BrowserTab }
import ../pictures { color_of }
import ../rules/actor { Doing }
import ../rules/dig { Dig }
import ../rules/notebook { Tape }
import ../rules/print { Print }
import ../rules/taggings { hunter }
import ../visitor {
  click_print, drag_over, go_to, open_shelf, saved_marks, saved_work, steps_in_a_row, text_of,
}

with test_tabs

fn measure(tab: BrowserTab, from: Print, to: Print) {
  click_print(tab, from)
  click_print(tab, to)
}

test "the tape gives a stride's length, and the speed that the animal really went at" {
  tab = open_shelf()
  tab.click("Measure")
  slab = Dig(1).slab
  for (animal, doing, label) in [
    (hunter, Doing.stalking, "Walking at"),
    (1, Doing.fleeing, "Running at"),
  ] {
    [first, _, last] = steps_in_a_row(slab, animal, doing, 3) else panic("there are three")
    measure(tab, last, first)

    [start, end] = slab.scene.mud.footfalls.filter(
      it => it.pose == first.pose or it.pose == last.pose
    ) else panic("there are two")
    meters = start.pose.place.distance_to(end.pose.place)
    foot_lengths = 2.0 * meters / (first.length + last.length)
    figures = text_of(tab, ".figures dd")
    speed = figures.strip_prefix("{meters.to_fixed(1)} m | {foot_lengths.to_fixed(1)} | ")
        ?.strip_suffix(" km/h")
        ?.to_float()
      else panic("the figures are {figures}")
    expect speed.is_near(3.6 * meters / (end.time - start.time), 1.0)
    expect text_of(tab, ".figures dt").ends_with(label)

    tape = color_of(tab, go_to(tab, first.place()), first.place().toward(last.place(), 0.25))
    expect (tape.r > tape.g) == (doing == :fleeing) and (tape.r - tape.g).abs() > 40
  }

  tab.click("Undo")
  expect text_of(tab, "#tape-note").starts_with("A stride goes from")
}

test "the tape explains a mistake, and tags nothing" {
  tab = open_shelf()
  tab.click("Measure")
  slab = Dig(1).slab
  prints = steps_in_a_row(slab, hunter, :stalking, 2)
  measure(tab, prints[0], prints[1])
  expect text_of(tab, "#tape-note").starts_with("That’s a left foot and a right.")
  measure(tab, prints[0], steps_in_a_row(slab, 0, :wandering, 1)[0])
  expect text_of(tab, "#tape-note").ends_with("so two animals made them.")
  expect tab.is_disabled("Undo")
}

test "a half-laid tape is dropped by clicking its print again, or by changing tools" {
  tab = open_shelf()
  tab.click("Measure")
  print = steps_in_a_row(Dig(1).slab, hunter, :stalking, 1)[0]
  measure(tab, print, print)
  expect text_of(tab, "#tape-note").starts_with("A stride goes from")
  click_print(tab, print)
  expect text_of(tab, "#tape-note").starts_with("Now click")
  tab.click("Tag")
  tab.click("Measure")
  expect text_of(tab, "#tape-note").starts_with("A stride goes from")
}

test "a drag from a print tags nothing while the tape is in hand" {
  tab = open_shelf()
  tab.click("Measure")
  prints = steps_in_a_row(Dig(1).slab, hunter, :stalking, 2)
  camera = go_to(tab, prints[0].place())
  drag_over(tab, camera, [prints[0].place(), prints[1].place()])
  expect tab.is_disabled("Undo")
}

test "Lift all tapes leaves the tags, and one Undo brings every tape back" {
  set_time_limit(120s)
  (tab, prints) = (open_shelf(), Dig(1).slab.prints)
  click_print(tab, prints[102])
  tab.click("Measure")
  for (from, to) in [(147, 155), (155, 163)] { measure(tab, prints[from], prints[to]) }
  laid = saved_marks(tab)
  expect laid.tapes == [Tape { from: 147, to: 155 }, Tape { from: 155, to: 163 }]

  tab.click("Lift all tapes")
  expect saved_marks(tab).tapes.is_empty() and not tab.is_visible("Lift all tapes")
  expect saved_marks(tab).tagged(:red) == [102]
  tab.click("Undo")
  expect saved_marks(tab) == laid and tab.is_visible("Lift all tapes")
}

test "the tape gives no speed to a hollow, over several strides or across a gap, and saves nothing" {
  set_time_limit(120s)
  (tab, prints) = (open_shelf(), Dig(1).slab.prints)
  tab.click("Measure")
  for (from, to, note) in [
    (147, 144, "A hollow is too worn to measure a stride from. Try two clear prints."),
    (147, 163, "That’s more than one stride. Try the very next print of the same foot."),
    (
      140,
      147,
      "The steps between are lost, worn or uneven, so there’s no sure speed. Try another stride.",
    ),
  ] {
    measure(tab, prints[from], prints[to])
    expect text_of(tab, "#tape-note") == note and saved_work(tab) is none
  }
}
