// How each color's tags compare with the true scene. The report and the marks on the rock both come
// from here, so that they can't disagree.
import ./ghost { Ghost }
import ./notebook { Marks, Tag }
import ./print { Print }
import ./slab { Slab }

// `missed` are an animal's prints that are untagged or in another color. `strays` are in its color,
// and were made by other animals.
pub data Mistakes { missed: List<Size> = [], strays: List<Size> = [] }

pub fn Mistakes.is_empty(self) -> Bool { @missed.is_empty() and @strays.is_empty() }

// The one that's nearest the 0 m end.
pub fn Mistakes.first_along(self, prints: [Print]) -> Size? {
  (@missed + @strays).min_by(print => prints[print].place().x)
}

// The color's ghost is taken for `animal`, and has `found` of its prints.
pub data Line { tag: Tag, animal: Size, found: Size, mistakes: Mistakes }

pub fn Line.surviving(self) -> Int { @found + @mistakes.missed.size }

// There's a line for each ghost, but none until she has asked for the true scene.
pub fn lines(slab: Slab, marks: Marks, ghosts: [Ghost], has_seen_truth: Bool) -> List<Line> {
  claim result.size == if has_seen_truth { ghosts.size } else { 0 }
  claim every at, line in result {
    (line.tag, line.animal) == (ghosts[at].tag, ghosts[at].original) and is_true(line, slab, marks)
  }

  if not has_seen_truth { return [] }
  ghosts.map(it => judge(slab, marks, it.tag, it.original))
}

pub fn line_for(report: [Line], shown: Tag?) -> Line? {
  report.first_where(line => line.tag == shown)
}

fn judge(slab: Slab, marks: Marks, tag: Tag, animal: Size) -> Line {
  claim (result.tag, result.animal) == (tag, animal) and is_true(result, slab, marks)

  var line = Line { tag, animal, found: 0, mistakes: Mistakes {} }
  for print in 0..slab.prints.size {
    match (slab.footfall_of(print).animal == animal, marks.tags.get(print) == tag) {
      (true, true) => line.found += 1
      (true, false) => line.mistakes.missed.push(print)
      (false, true) => line.mistakes.strays.push(print)
      (false, false) => continue
    }
  }

  line
}

spec fn is_true(line: Line, slab: Slab, marks: Marks) -> Bool {
  own = range_list(0, slab.prints.size).filter(it => slab.footfall_of(it).animal == line.animal)
  others = range_list(0, slab.prints.size).filter(it => slab.footfall_of(it).animal != line.animal)
  line.found == own.count(it => marks.tags.get(it) == line.tag)
    and line.surviving() == own.size
    and line.mistakes.missed == own.filter(it => marks.tags.get(it) != line.tag)
    and line.mistakes.strays == others.filter(it => marks.tags.get(it) == line.tag)
}
