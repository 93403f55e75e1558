import ./patches { patch_in }
import ./print { pointed_at }
import ./tape
import ./wear { Fate }

test "every shelf has at least seven questions, and one is about the start of a run" {
  set_time_limit(120s)
  dig = Dig(each(1..=last_number))
  expect dig.puzzles.size >= 7
  expect dig.puzzles.any(puzzle => puzzle.question is :bolt(_))
}

test "every answer can be given, rests on clear prints, and isn't given away by its flag" {
  set_time_limit(120s)
  dig = Dig(each(1..=last_number))
  for puzzle in dig.puzzles {
    (question, finding) = (puzzle.question, puzzle.finding)
    expect (question.flags() + finding.evidence).all(
      print => dig.slab.prints[print].foot is not none
    )
    expect question.flags().all(flag => not finding.accepts(:print(flag)))
    right_choices = question.choices().count(choice => finding.accepts(choice))
    expect right_choices == (if finding.answer is :print(_) { 0 } else { 1 })
  }
}

test "no print of the flagged animal's that touches the right place is marked wrong" {
  set_time_limit(120s)
  dig = Dig(each(1..=last_number))
  for puzzle in dig.puzzles.filter(it => it.question.choices().is_empty()) {
    places = puzzle.finding.evidence.map(index => dig.slab.prints[index])
    for own in dig.slab.prints_of(dig.slab.footfall_of(puzzle.question.flags()[0]).animal) {
      is_there = places.any(place => dig.slab.prints[own].share_within(place) > 0.0)
      expect puzzle.finding.accepts(:print(own)) == is_there
    }
  }
}

test "two clear prints match just when one animal made both" {
  set_time_limit(120s)
  slab = Dig(each(1..=last_number)).slab
  for a, first in slab.prints {
    for b, second in slab.prints {
      if first.foot is none or second.foot is none { continue }
      expect first.matches(second) == (slab.footfall_of(a).animal == slab.footfall_of(b).animal)
    }
  }
}

test "whatever the tape calls a stride really was one, from whichever end it's laid" {
  set_time_limit(120s)
  slab = Dig(each(1..=last_number)).slab
  for to in 0..slab.prints.size {
    for from in 0..slab.prints.size {
      if from == to { continue }
      :stride(stride) = tape.read_tape(slab.prints, from, to) else continue
      first = slab.footfall_of(stride.first).step
      expect stride.prints().map(print => slab.footfall_of(print).step - first) == [0, 1, 2]
    }
  }
}

test "nothing is asked about a shelf whose prints can't be read" {
  scene = Scene(1)
  fates = List.filled(scene.mud.footfalls.size, each(Fate.lost, Fate.hollow(1.0)))
  var rng = random.new(1)
  expect quiz.choose(Slab(scene, Wear { pools: [], fates }), edit rng).is_empty()
}

test "the tape never calls one true stride several" {
  set_time_limit(120s)
  slab = Dig(each(1..=last_number)).slab
  for from in 0..slab.prints.size {
    footfall = slab.footfall_of(from)
    to = slab.print_of(footfall.animal, footfall.step + 2) else continue
    expect tape.read_tape(slab.prints, from, to) is :stride(_) | :worn | :gap
  }
}

// The tracker reads a clear print whole. The lens does too, if the visitor can point at it.
test "every clear print has a patch 4 cm across that shows, and pointing there gets it" {
  set_time_limit(120s)
  slab = Dig(each(1..=last_number)).slab
  for index, print in slab.prints {
    if print.foot is none { continue }
    expect patch_in(slab, [index], 0.02) is some(at) and pointed_at(slab.prints, at, 0.25) == index
  }
}
