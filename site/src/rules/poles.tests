import ./dig { Dig, last_number }
import ./print { pointed_at }
import ./samples { clear, hollow }

test "a flag isn't plain if a later print lies under its pole, or right beside it" {
  (flagged, far) = (clear(0.0, :left), clear(5.0, :left, species: :sicklejaw))
  other = clear(each(0.0, 0.21), :left, length: 0.4)
  expect other.covers(flagged.place()) == (other.place().x == 0.0)
  expect are_plain([other, flagged, far], :order(2, 1))
  expect not are_plain([flagged, other, far], each(Question.gait(0), Question.order(2, 0)))
}

test "a question mark isn't plain on any print, even a hollow" {
  prints = [clear(0.0, :left), clear(2.4, :left)]
  question = Question.lost_foot(0, Point(1.2, 4.2))
  expect are_plain(prints, question)
  other = each(clear(1.2, :right, species: :mudthumper), hollow(1.2, :right))
  expect not are_plain([other] + prints, :lost_foot(1, Point(1.2, 4.2)))
}

test "on every shelf, a click at a flag's foot gets its print, and a question mark is on none" {
  set_time_limit(120s)
  dig = Dig(each(1..=last_number))
  prints = dig.slab.prints
  slips = List.filled_by(9, i => Point(F64(i % 3 - 1), F64(i / 3 - 1)) / 100.0)
  for puzzle in dig.puzzles {
    for (letter, pole) in puzzle.question.markers(prints) {
      if letter == "?" {
        expect slips.all(slip => prints.all(print => not print.covers(pole + slip)))
      } else {
        meant = puzzle.question.flags()[if letter == "A" { 0 } else { 1 }]
        expect slips.all(slip => pointed_at(prints, pole + slip, 0.05) == meant)
      }
    }
  }
}
