import ./dig { Dig, last_number }
import ./plane { Point }
import ./samples { clear, track }
import ./tracker
import ./animal

fn reason_for(prints: [Print], question: Question) -> Text {
  reason(prints, question, tracker.answer(prints, question) else panic("it has an answer"))
}

test "a reason gives the figures of the strides that it rests on" {
  prints = track([0.0, 1.0, 2.0, 3.0, 5.2, 8.0])
  expect reason_for(prints, :gait(0))
    .starts_with("It was walking. That stride is 2.0 m, or 4.0 foot")
  expect reason_for(prints, :faster(3, 0)) == "The strides give 18 km/h at A, and 4 km/h at B."
  expect reason_for(prints, :bolt(0))
    == "It pushed off 3 m along the shelf, where its stride jumps to 5.0 m, or 10.0 foot lengths."
}

test "the words name the right animals and feet" {
  prints = [clear(7.0, :left), clear(7.2, :left, species: :sicklejaw), clear(9.4, :left)]
  expect prompt(prints, :order(1, 0))
    == "Which came by first, the Sicklejaw at A or the Spadebill at B?"
  expect reason_for(prints, :order(1, 0))
    == "B came first. A print of A’s lies on top of one of B’s, 7 m along the shelf."
  expect reason_for(prints, :lost_foot(0, Point(8.2, 4.2)))
    .ends_with("left feet, so a right fell between.")
  expect reason_for(prints, :headcount)
    == "There are 2 kinds of print: Sicklejaw 50 cm, Spadebill 50 cm."
}

test "on every shelf, a question names the animals that were really at its flags, and has a reason" {
  set_time_limit(120s)
  dig = Dig(each(1..=last_number))
  for puzzle in dig.puzzles {
    words = prompt(dig.slab.prints, puzzle.question).words().list()
    named = words.filter(word => animal.Species.all.any(species => species.title == word))
    flagged = puzzle.question.flags().map(flag => dig.slab.footfall_of(flag).animal)
    expect named == flagged.map(animal => dig.slab.scene.cast[animal].species.title)
    expect reason(dig.slab.prints, puzzle.question, puzzle.finding).ends_with(".")
  }
}
