// Picks the questions for a slab. Candidates are proposed freely, and `vet` decides.
import random { Rng }
import ./actor { Doing }
import ./poles
import ./question { Finding, Question }
import ./slab { Slab }
import ./tracker
import ./truth

pub data Puzzle { question: Question, finding: Finding }

// A puzzle is fair if its poles show which prints it means, the prints alone lead to its answer,
// and that answer is what really happened.
pub spec fn is_fair(puzzle: Puzzle, slab: Slab) -> Bool {
  poles.show_what_is_meant(slab.prints, puzzle.question)
    and tracker.answer(slab.prints, puzzle.question) == some(puzzle.finding)
    and truth.answer(slab, puzzle.question) == some(puzzle.finding.answer)
}

// The puzzles go from the quickest to the one that takes the whole shelf.
pub fn choose(slab: Slab, edit rng: Rng) -> List<Puzzle> {
  claim every puzzle in result { is_fair(puzzle, slab) }

  var puzzles = List<Puzzle>()
  for (candidates, most) in proposals(slab) {
    puzzles.append(vet(slab, rng.sample(candidates, candidates.size), most))
  }

  puzzles
}

fn vet(slab: Slab, candidates: [Question], most: Int) -> List<Puzzle> {
  claim every puzzle in result { is_fair(puzzle, slab) }

  var puzzles = List<Puzzle>()
  for candidate in candidates {
    if puzzles.size == most { break }
    question = replanted(slab, candidate)
    finding = tracker.answer(slab.prints, question) else continue
    if truth.answer(slab, question) != finding.answer { continue }
    if poles.are_plain(slab.prints, question) { puzzles.push(Puzzle { question, finding }) }
  }

  puzzles
}

// A flag that only names an animal can stand on another of its prints. One that starts a stride
// has to stay where it is.
fn replanted(slab: Slab, question: Question) -> Question {
  match question {
    :lost_foot(a, place) => :lost_foot(plain_print_near(slab, a), place)
    :drink(a) => :drink(plain_print_near(slab, a))
    :order(a, b) => :order(plain_print_near(slab, a), plain_print_near(slab, b))
    :bolt(a) => :bolt(plain_print_near(slab, a))
    :gait(_) | :faster(_, _) | :headcount => question
  }
}

// Goes back along the track, away from what's being asked about, to a print with room for a pole.
fn plain_print_near(slab: Slab, flag: Size) -> Size {
  footfall = slab.footfall_of(flag)
  for back in 0..=3 {
    index = slab.print_of(footfall.animal, footfall.step - back) else continue
    print = slab.prints[index]
    if print.foot is not none and poles.is_plain(slab.prints, print.place(), index) { return index }
  }

  flag
}

// The candidates of each kind, and how many of them to ask.
fn proposals(slab: Slab) -> List<(List<Question>, Int)> {
  runs = [Doing.fleeing, :chasing]
  running = [2, 4, 6].flat_map(steps => flags_near(slab, runs, steps))
  walking = flags_near(slab, runs, -9) + flags_near(slab, runs, -6)
  [
    ((walking + running).map(flag => Question.gait(flag)), 1),
    (lost_feet(slab), 1),
    (flags_near(slab, [:drinking], -8).map(flag => Question.drink(flag)), 1),
    (crossings(slab), 1),
    (flags_near(slab, runs, -10).map(flag => Question.bolt(flag)), 2),
    (races(slab, running), 1),
    ([:headcount], 1),
  ]
}

// For each animal that did one of these things, a print about `steps` on from where it began to.
fn flags_near(slab: Slab, doings: [Doing], steps: Int) -> List<Size> {
  var flags = List<Size>()
  for animal in 0..slab.scene.cast.size {
    start = slab.scene.steps_before(animal, doings) else continue
    if clear_print_near(slab, animal, start + steps) is some(flag) { flags.push(flag) }
  }

  flags
}

fn clear_print_near(slab: Slab, animal: Size, step: Int) -> Size? {
  for offset in [0, -1, 1, -2, 2] {
    print = slab.print_of(animal, step + offset) else continue
    if slab.prints[print].foot is not none { return print }
  }

  none
}

fn lost_feet(slab: Slab) -> List<Question> {
  slab.scene.mud.footfalls
    .filter(footfall => slab.print_of(footfall.animal, footfall.step) is none)
    .filter_map(lost => {
      flag = try clear_print_near(slab, lost.animal, lost.step - 4)
      some(Question.lost_foot(flag, lost.pose.place))
    })
}

// The flags stand a few steps from where the two tracks cross, so that it has to be looked for.
fn crossings(slab: Slab) -> List<Question> {
  kinds = tracker.answer(slab.prints, :headcount)?.evidence else []
  var questions = List<Question>()
  for under in kinds {
    for over in kinds {
      pair = tracker.trodden(slab.prints, under, over) else continue
      flags = pair
        .map(print => slab.footfall_of(print))
        .filter_map(footfall => clear_print_near(slab, footfall.animal, footfall.step - 3))
      if flags is [a, b] {
        questions.extend([Question.order(a, b), Question.order(b, a)])
      }
    }
  }

  questions
}

fn races(slab: Slab, running: [Size]) -> List<Question> {
  running.flat_map(
    a => running
      .filter(b => slab.footfall_of(a).animal != slab.footfall_of(b).animal)
      .map(b => Question.faster(a, b))
  )
}
