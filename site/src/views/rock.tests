import test_tabs { BrowserTab, TestColor, css }
import ../pictures { color_in_lens, color_of, has_flag, is_red, rock }
import ../rules/dig { Dig, last_number }
import ../rules/patches { crossing_of, rim_across, widest_patch_in }
import ../rules/plane { Point }
import ../rules/print { Print }
import ../visitor {
  ball_of, click_here, click_place, click_print, go_to, open_shelf, point_to, saved_marks, text_of,
  zoom_to,
}

with test_tabs

// The color of a place on the rock, and then in the lens, which is on `inspected`.
fn colors_of(tab: BrowserTab, frame: Camera, inspected: Print, place: Point) -> List<TestColor> {
  offset = (place - inspected.place()) * 128.0 / (inspected.length + 0.3)
  if offset.length() > 60.0 { panic("that's outside the round lens") }
  [color_of(tab, frame, place), color_in_lens(tab, offset)]
}

test "on every shelf, the overlap that settles who came first shows on the rock and in the lens" {
  set_time_limit(120s)
  number = each(1..=last_number)
  (tab, dig) = (open_shelf("/?shelf={number}"), Dig(number))
  (earlier, later) = crossing_of(dig)
  (under, over) = (dig.slab.prints[earlier], dig.slab.prints[later])
  overlap = widest_patch_in(dig.slab, [earlier, later])

  // The last question has no flags to get in the way.
  tab.click("Question {dig.puzzles.size}")
  frame = zoom_to(tab, overlap)
  point_to(tab, frame, widest_patch_in(dig.slab, [earlier]))

  // The later print's pale rim cuts across the earlier one.
  bare = colors_of(tab, frame, under, overlap)
  expect bare.all(color => color.r < 150)
  expect colors_of(tab, frame, under, rim_across(dig.slab, earlier, later)).all(it => it.r > 160)

  // Chalk in the earlier print stays out of the overlap, and a click there chalks the later one.
  click_here(tab)
  expect tab.texts("Red chalk") == ["1"] and colors_of(tab, frame, under, overlap) == bare
  click_place(tab, frame, overlap)
  expect tab.texts("Red chalk") == ["2"] and colors_of(tab, frame, over, overlap).all(is_red)
}

fn is_overlapping(prints: [Print], print: Print) -> Bool {
  prints.any(other => other != print and print.share_within(other) > 0.0)
}

// Every click repaints the rock, so prints that lie alone are left to dig.tests, which is quicker.
test "on every shelf, each overlapping print that an answer rests on can be clicked unzoomed" {
  set_time_limit(180s)
  number = each(1..=last_number)
  (tab, dig) = (open_shelf("/?shelf={number}"), Dig(number))
  needed = Set.of(dig.puzzles.flat_map(it => it.question.flags() + it.finding.evidence))
    .keys()
    .filter(index => is_overlapping(dig.slab.prints, dig.slab.prints[index]))
  var frame = go_to(tab, Point(0.0, 0.0))
  for index in needed.sorted_by(it => dig.slab.prints[it].place().x) {
    patch = widest_patch_in(dig.slab, [index])
    if not frame.shows(patch, margin: -0.5) { frame = go_to(tab, patch) }
    tab.point_at(rock, frame.pixel_of(patch).x.round(), frame.pixel_of(patch).y.round())
    click_here(tab)
  }

  expect saved_marks(tab, shelf: number).tagged(:red) == needed.sorted()
}

test "on the shelves where a pole once stood in another print, each is drawn on its own spot" {
  set_time_limit(120s)
  (number, question) = each((3, 6), (32, 3), (45, 3), (24, 4), (38, 4), (60, 4), (23, 2), (38, 2))
  (tab, dig) = (open_shelf("/?shelf={number}"), Dig(number))
  asked = dig.puzzles[question - 1].question
  tab.click("Question {question}")
  for position, (_, pole) in asked.markers(dig.slab.prints) {
    frame = go_to(tab, pole)
    expect has_flag(tab, frame, pole)

    print = dig.slab.prints[asked.flags().get(position) else continue]
    foot = print.foot else panic("a flagged print is clear")

    // This takes the lens off flag A, where it starts.
    tab.press("n")
    point_to(tab, frame, pole)
    expect text_of(tab, "#lens-note > *")
      == "{foot.species.title} | A {foot.side.name} foot, {(100.0 * print.length).to_fixed(0)} cm long"
  }
}

test "a right click tags nothing, and the welcome shows just while nothing is tagged" {
  set_time_limit(120s)
  (tab, print) = (open_shelf(), Dig(1).slab.prints[102])
  point_to(tab, go_to(tab, print.place()), ball_of(print))
  tab.right_click(rock)
  expect tab.texts("Red chalk") == [""] and tab.is_visible(css(".welcome"))
  click_print(tab, print)
  expect saved_marks(tab).tagged(:red) == [102] and not tab.is_visible(css(".welcome"))
  tab.click("Undo")
  expect tab.is_visible(css(".welcome"))
}
