// One numbered shelf, with its prints and its questions. A number always gives the same dig.
import random
import ./quiz { Puzzle, is_fair }
import ./scene { Scene }
import ./slab { Slab }
import ./tape { read_tape }
import ./wear { Wear }

pub const last_number = 60
const fewest_puzzles = 7
const most_attempts = 50

pub type DigNumber = Int where 1 <= it <= last_number

pub type Dig { pub readonly slab: Slab, pub readonly puzzles: List<Puzzle> }
  claim every puzzle in @puzzles { is_fair(puzzle, @slab) }

// The same scene is worn again until it makes a good dig.
pub fn Dig.new(number: DigNumber) -> Dig {
  scene = Scene(number)
  var rng = random.stream(number, 2), attempts = 0
  loop {
    wear = Wear(scene, edit rng)
    slab = Slab(scene, wear)
    puzzles = quiz.choose(slab, edit rng)
    attempts += 1
    if attempts == most_attempts or is_good(slab, puzzles) { return Dig { slab, puzzles } }
  }
}

fn is_good(slab: Slab, puzzles: [Puzzle]) -> Bool {
  has_run = puzzles.any(puzzle => puzzle.question is :bolt(_))
  has_run and puzzles.size >= fewest_puzzles and not has_false_stride(slab)
}

// Where steps are uneven, three prints with two more lost among them can look like one stride.
fn has_false_stride(slab: Slab) -> Bool {
  for to in 0..slab.prints.size {
    for from in 0..to {
      :stride(stride) = read_tape(slab.prints, from, to) else continue
      steps = stride.prints().map(print => slab.footfall_of(print).step)
      if steps[1] != steps[0] + 1 or steps[2] != steps[0] + 2 { return true }
    }
  }

  false
}
