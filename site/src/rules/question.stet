// What the page can ask. A question names an animal by flagging one of its prints, and every number
// here but a count is a print's position in the slab.
import json { Json }
import ./animal { Gait, Side }
import ./plane { Point }
import ./print { Print }

pub type Question =
  | gait(Size)                     // Was it walking or running as it left this print?
  | lost_foot(Size, place: Point)  // Which of its feet made the print that's missing there?
  | drink(Size)                    // Where did it stand to drink?
  | order(Size, Size)              // Which of these two came by first?
  | bolt(Size)                     // Where did it break into a run?
  | faster(Size, Size)             // Which was going faster as it left its print?
  | headcount                      // How many animals left prints?

pub table Flag | letter: Str {
  a            | "A"
  b            | "B"
}

pub Flag is Json

pub type Answer = gait(Gait) | side(Side) | flag(Flag) | print(Size) | count(Size)
pub Answer is Json

// An answer, with the prints that show it.
pub data Finding { answer: Answer, evidence: List<Size> }

// A place is more than one print wide, so any print of its evidence will do.
pub fn Finding.accepts(self, guess: Answer) -> Bool {
  claim if guess == @answer { result }

  // No other choice passes, and nor does a print that isn't part of the evidence.
  claim if result and guess != @answer {
    @answer is :print(_) and any print in @evidence { guess == :print(print) }
  }

  guess == @answer or (@answer is :print(_) and guess is :print(print) and @evidence.has(print))
}

// The flagged prints, in the order of their letters.
pub fn Question.flags(self) -> List<Size> {
  match self {
    :gait(a) | :lost_foot(a, _) | :drink(a) | :bolt(a) => [a]
    :order(a, b) | :faster(a, b) => [a, b]
    :headcount => []
  }
}

// Where the flags stand, and what's written on each.
pub fn Question.markers(self, prints: [Print]) -> List<(Text, Point)> {
  var markers = List<(Text, Point)>()
  for index, print in @flags() {
    markers.push((Flag.all[index].letter, prints[print].place()))
  }

  if self is :lost_foot(_, place) { markers.push(("?", place)) }
  markers
}

// A question that has no choices is answered by pointing at a print.
pub fn Question.choices(self) -> List<Answer> {
  match self {
    :gait(_) => Gait.all.map(gait => Answer.gait(gait))
    :lost_foot(_, _) => Side.all.map(side => Answer.side(side))
    :order(_, _) | :faster(_, _) => Flag.all.map(flag => Answer.flag(flag))
    :headcount => List.filled_by(6, i => Answer.count(i + 2))
    :drink(_) | :bolt(_) => []
  }
}
