// Ways that a visitor might tag and time a shelf, and the ghosts that come of them.
import random
import ./dig { Dig }
import ./ghost { Ghost }
import ./notebook { Marks, Start, Tag, Timing }
import ./slab { Slab }
import ./trail

// Its position in every cast.
pub const hunter = 2

pub fn cast_of(slab: Slab) -> List<Size> { List<Size>.filled_by(slab.scene.cast.size, i => i) }

// The prints that each chalk is given. One that's listed twice keeps its first color.
pub type Colors = List<(Tag, List<Size>)>

pub fn marks_of(colors: Colors) -> Marks {
  var marks = Marks {}
  for (tag, prints) in colors { marks.sweep(prints, tag) }
  marks
}

// Every print of these animals, each in the chalk that has its position in the cast.
fn right_colors(slab: Slab, animals: [Size]) -> Colors {
  animals.map(animal => (Tag.all[animal], slab.prints_of(animal)))
}

pub fn tagged_rightly(slab: Slab, animals: [Size]) -> Marks {
  marks_of(right_colors(slab, animals))
}

// Some prints are left out, and some are given any color at all.
pub fn tagged_carelessly(slab: Slab, edit rng: random.Rng) -> Marks {
  (kept, strayed) = (0.1 + rng.float(), 0.06 * rng.float())
  var marks = Marks {}
  for print in 0..slab.prints.size {
    color = if rng.chance(strayed) { rng.below(6) } else { slab.footfall_of(print).animal }
    if rng.chance(kept) { marks.tags[print] = Tag.all[color] }
  }

  marks
}

// Shelf 1's grown Spadebill in red, and its Sicklejaw in yellow.
pub fn the_pair() -> Colors { right_colors(Dig(1).slab, [0, hunter]) }

// Shelf 1's grown Spadebill in red, and its half-grown one in blue.
pub fn red_and_blue() -> Colors { right_colors(Dig(1).slab, [0, 1]) }

// Every print of shelf 1, with each animal in a color of its own.
pub fn everyone() -> Colors {
  slab = Dig(1).slab
  right_colors(slab, cast_of(slab))
}

// A start for each of those colors, with which no overlap clashes.
pub const fitting_starts = [46, 55, 78, 1, 50, 110]

// Shelf 1's grown Spadebill in red, with its 77 and 112 missed, and the Sicklejaw's 138 as a stray.
pub fn red_with_mistakes() -> Colors {
  [(Tag.red, Dig(1).slab.prints_of(0).filter(print => print != 77 and print != 112) + [138])]
}

// The ghosts that these tags raise.
pub fn ghosts_of(slab: Slab, marks: Marks) -> List<Ghost> {
  Tag.all.filter_map(
    tag => ghost.raise(slab, try trail.follow(slab.prints, marks.tagged(tag)), tag)
  )
}

// A ghost for every animal, from all of its prints.
pub fn faithful_ghosts(slab: Slab) -> List<Ghost> {
  ghosts = ghosts_of(slab, tagged_rightly(slab, cast_of(slab)))
  expect ghosts.size == slab.scene.cast.size
  ghosts
}

pub fn mine(starts: [(Tag, Start)]) -> Timing {
  Timing { is_mine: true, starts: Map.of(starts, it => it) }
}
