// How each color's tags compare with the true scene. The report and the marks on the rock both come
// from here, so that they can't disagree.
import ./burial
import ./ghost { Ghost }
import ./notebook { Marks, Tag }
import ./print { Print, pointed_at }
import ./slab { Slab }
import ./uncovered

// `missed` are an animal's prints that are untagged or in another color, unless they're buried.
// `strays` are in its color, buried or not, and were made by other animals.
pub data Mistakes { missed: List<Size> = [], strays: List<Size> = [] }

pub fn Mistakes.is_empty(self) -> Bool { @missed.is_empty() and @strays.is_empty() }

// The one that's nearest the 0 m end.
pub fn Mistakes.first_along(self, prints: [Print]) -> Size? {
  (@missed + @strays).min_by(print => prints[print].place().x)
}

// The color's ghost is taken for `animal`, and has `found` of its prints that aren't buried.
pub data Line { tag: Tag, animal: Size, found: Size, mistakes: Mistakes }

pub fn Line.unburied_count(self) -> Int { @found + @mistakes.missed.size }

// There's a line for each ghost, but none until she has asked for the true scene.
pub fn lines(
  slab: Slab,
  buried: [Size],
  marks: Marks,
  ghosts: [Ghost],
  has_seen_truth: Bool,
) -> List<Line> {
  claim result.size == if has_seen_truth { ghosts.size } else { 0 }
  claim every at, line in result {
    (line.tag, line.animal) == (ghosts[at].tag, ghosts[at].original)
      and is_true(line, slab, buried, marks)
  }

  // This follows from `is_true`. It's just the part that `missed_prints_can_be_tagged` needs, and
  // without it that proof takes a long search.
  claim every line in result {
    every print in line.mistakes.missed { print < slab.prints.size and not buried.has(print) }
  }

  if not has_seen_truth { return [] }
  ghosts.map(it => judge(slab, buried, marks, it.tag, it.original))
}

pub fn line_for(report: [Line], shown: Tag?) -> Line? {
  claim match result {
    some(line) => line.tag == shown and report.has(line)
    none => every line in report { line.tag != shown }
  }

  report.first_where(line => line.tag == shown)
}

fn judge(slab: Slab, buried: [Size], marks: Marks, tag: Tag, animal: Size) -> Line {
  claim (result.tag, result.animal) == (tag, animal) and is_true(result, slab, buried, marks)
  claim marks_just_the_wrong(result, slab, buried, marks, slab.prints.size)

  var line = Line { tag, animal, found: 0, mistakes: Mistakes {} }
  for print in 0..slab.prints.size {
    invariant marks_just_the_wrong(line, slab, buried, marks, print)

    is_own = slab.footfall_of(print).animal == animal
    if is_own and buried.has(print) { continue }
    match (is_own, marks.tags.get(print) == tag) {
      (true, true) => line.found += 1
      (true, false) => line.mistakes.missed.push(print)
      (false, true) => line.mistakes.strays.push(print)
      (false, false) => continue
    }
  }

  line
}

// She's never shown a mistake that she didn't make, or given the answers unasked.
pub proof fn marks_are_fair(
  slab: Slab,
  buried: [Size],
  marks: Marks,
  ghosts: [Ghost],
  has_seen_truth: Bool,
  tag: Tag,
) {
  spec marked = line_for(lines(slab, buried, marks, ghosts, has_seen_truth), tag)
  claim (marked is not none) == (has_seen_truth and ghosts.any(it => it.tag == tag))
  claim if marked is some(line) {
    marks_just_the_wrong(line, slab, buried, marks, slab.prints.size)
  }
}

// She's never told that she missed a print unless there's somewhere to point that gets it.
pub proof fn missed_prints_can_be_tagged(
  slab: Slab,
  marks: Marks,
  ghosts: [Ghost],
  has_seen_truth: Bool,
  slack: F64,
) {
  claim if burial.find(slab.prints) returns buried {
    every line in lines(slab, buried, marks, ghosts, has_seen_truth) {
      every print in line.mistakes.missed {
        uncovered.patch_on(slab.prints, print) is some(point)
          and pointed_at(slab.prints, point, slack) == print
      }
    }
  }
}

// Among the first `count` prints, one is marked just when its tag and its maker disagree, unless
// it's the animal's own and is buried.
spec fn marks_just_the_wrong(
  line: Line,
  slab: Slab,
  buried: [Size],
  marks: Marks,
  count: Size,
) -> Bool {
  every print: Size {
    (line.mistakes.missed.has(print) or line.mistakes.strays.has(print))
      == (print < count
        and (marks.tags.get(print) == line.tag) != (slab.footfall_of(print).animal == line.animal)
        and not (slab.footfall_of(print).animal == line.animal and buried.has(print)))
  }
}

spec fn is_true(line: Line, slab: Slab, buried: [Size], marks: Marks) -> Bool {
  own = range_list(0, slab.prints.size)
    .filter(it => slab.footfall_of(it).animal == line.animal and not buried.has(it))
  others = range_list(0, slab.prints.size).filter(it => slab.footfall_of(it).animal != line.animal)
  line.found == own.count(it => marks.tags.get(it) == line.tag)
    and line.unburied_count() == own.size
    and line.mistakes.missed == own.filter(it => marks.tags.get(it) != line.tag)
    and line.mistakes.strays == others.filter(it => marks.tags.get(it) == line.tag)
}
