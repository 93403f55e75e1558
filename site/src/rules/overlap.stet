// Where one ghost's print lies on another's, the rock says which of them stepped there first.
import ./ghost { Ghost }
import ./notebook { Tag, Timing }
import ./plane { Point }
import ./print { Print }
import ./tracker

// A ghost's step on a tagged print, which comes `after` its first step by some seconds.
pub data Footstep { tag: Tag, print: Size, after: F64 }
pub data Overlap { upper: Footstep, lower: Footstep }

// They're in order along the shelf. No start comes into it, so `ghosts` may have any timing.
pub fn find(prints: [Print], ghosts: [Ghost]) -> List<Overlap> {
  steps = ghosts.flat_map(it => footsteps(it))
  var found = List<Overlap>()
  for upper in steps {
    for lower in steps {
      if counts(prints, upper, lower) { found.push(Overlap { upper, lower }) }
    }
  }

  found.sorted_by(it => it.place(prints).x)
}

fn footsteps(walking: Ghost) -> List<Footstep> {
  walking.walker.treads.filter_map(tread => {
    after = tread.time - walking.walker.start()
    some(Footstep { tag: walking.tag, print: try tread.print, after })
  })
}

fn counts(prints: [Print], upper: Footstep, lower: Footstep) -> Bool {
  upper.tag != lower.tag
    and prints[upper.print].foot is not none
    and prints[lower.print].foot is not none
    and tracker.lies_on(prints, upper.print, lower.print)
}

pub fn Overlap.prints(self) -> (Size, Size) { (@upper.print, @lower.print) }
pub fn Overlap.place(self, prints: [Print]) -> Point { prints[@upper.print].place() }

pub fn Footstep.time(self, timing: Timing) -> F64 { @after + F64(timing.start_of(@tag)) }

// When to look at the upper print's ghost, among those that she's watching. A ghost is gone as its
// last step lands, so that one is shown an instant early.
pub fn Overlap.moment(self, watched: [Ghost], timing: Timing) -> F64 {
  upper = watched.first_where(it => it.tag == @upper.tag) else panic("an overlap joins two ghosts")
  min(@upper.time(timing), upper.walker.end() - 0.001)
}

pub fn Overlap.clashes(self, timing: Timing) -> Bool {
  not (@lower.time(timing) < @upper.time(timing))
}

pub fn clashes(overlaps: [Overlap], timing: Timing) -> List<Overlap> {
  overlaps.filter(it => it.clashes(timing))
}

// The colors that have ghosts, and that no overlap ties to another.
pub fn untied(overlaps: [Overlap], ghosts: [Ghost]) -> List<Tag> {
  Tag.all.filter(
    tag => ghosts.any(it => it.tag == tag)
      and not overlaps.any(it => it.upper.tag == tag or it.lower.tag == tag)
  )
}
