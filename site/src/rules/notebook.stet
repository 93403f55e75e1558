// What the visitor has written down about one shelf. Prints go by their positions in the slab.
import json { Json }
import ./question { Answer }

pub table Tag | title: Str | color: Literal {
  red         | "Red"      | "#ff6a55"
  blue        | "Blue"     | "#52b6ff"
  yellow      | "Yellow"   | "#ffe14d"
  green       | "Green"    | "#5fe08b"
  violet      | "Violet"   | "#cf8bff"
  white       | "White"    | "#ffffff"
}

pub Tag is Json

pub data Tape { from: Size, to: Size }
pub Tape is Json

pub data Marks { tags: Map<Size, Tag> = Map(), tapes: List<Tape> = [] }
pub Marks is Json

// When a ghost takes its first step, in seconds.
pub const latest_start = 180
pub type Start = Int where 0 <= it <= latest_start

// A start belongs to its color, and is kept while that has no ghost or the timing is borrowed.
pub data Timing { is_mine: Bool = false, starts: Map<Tag, Start> = Map() }
pub Timing is Json

pub fn Timing.start_of(self, tag: Tag) -> Start { @starts.get(tag) else 0 }

// `guesses` go by the positions of their questions.
pub data Notebook {
  marks: Marks = Marks {},
  guesses: Map<Size, Answer> = Map(),
  has_seen_truth: Bool = false,
  timing: Timing = Timing {},
}

pub Notebook is Json

// Gives a print the tag, or takes the tag off if the print has it already.
pub fn Marks.toggle(edit self, print: Size, tag: Tag) {
  claim @tags.get(print) == (if (old @tags).get(print) == tag { none } else { some(tag) })
  claim every other: Size { other == print or @tags.get(other) == (old @tags).get(other) }
  claim @tapes == old @tapes

  if @tags.get(print) == tag { _ = @tags.swap_remove(print) } else { @tags[print] = tag }
}

// A sweep is a rough gesture, so it never changes a tag that's already there.
pub fn Marks.sweep(edit self, prints: [Size], tag: Tag) {
  claim every print, earlier in old @tags { @tags.get(print) == earlier }
  claim every print in prints { (old @tags).has(print) or @tags.get(print) == tag }
  claim every print, _ in @tags { (old @tags).has(print) or prints.has(print) }
  claim @tapes == old @tapes

  for print in prints {
    if not @tags.has(print) { @tags[print] = tag }
  }
}

pub fn Marks.lay(edit self, tape: Tape) {
  claim identical(@tags, old @tags)
  claim every laid in old @tapes { @tapes.has(laid) }

  is_there = @tapes.has(tape) or @tapes.has(Tape { from: tape.to, to: tape.from })
  if not is_there { @tapes.push(tape) }
}

pub fn Marks.tagged(self, tag: Tag) -> List<Size> {
  @tags.keys().filter(print => @tags.get(print) == tag).sorted()
}

// Saved marks may have been edited by hand, so this drops any that aren't on a print.
pub fn Marks.within(self, print_count: Size) -> Marks {
  claim every print, _ in result.tags { print < print_count }
  claim every print, tag in @tags { print >= print_count or result.tags.get(print) == tag }
  claim result.tapes == @tapes.filter(tape => tape.from < print_count and tape.to < print_count)

  var marks = copy self
  marks.tags.retain((print, _) => print < print_count)
  marks.tapes.retain(tape => max(tape.from, tape.to) < print_count)
  marks
}
