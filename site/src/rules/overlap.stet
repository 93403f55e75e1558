// Where one ghost's print lies on another's, the rock says which of them stepped there first.
import ./ghost { Ghost }
import ./notebook { Tag, Timing }
import ./plane { Point }
import ./print { Print }
import ./tracker

// A ghost's step on a tagged print, which comes `after` its first step by some seconds.
pub data Footstep { tag: Tag, print: Size, after: F64 }
pub data Overlap { upper: Footstep, lower: Footstep }

// They're in order along the shelf. No start comes into it, so a move doesn't change them.
pub fn find(prints: [Print], ghosts: [Ghost]) -> List<Overlap> {
  pair_up(prints, footsteps(ghosts))
}

fn pair_up(prints: [Print], steps: [Footstep]) -> List<Overlap> {
  claim every it in result { counts(prints, it.upper, it.lower) }
  claim every it in result { is_among(it.upper, steps) and is_among(it.lower, steps) }
  claim every upper in steps {
    every lower in steps {
      not counts(prints, upper, lower)
        or any it in result { identical(it, Overlap { upper, lower }) }
    }
  }

  var found = List<Overlap>()
  for upper in steps {
    for lower in steps {
      if counts(prints, upper, lower) { found.push(Overlap { upper, lower }) }
    }
  }

  found.sorted_by(it => it.place(prints).x)
}

spec fn is_among(step: Footstep, steps: [Footstep]) -> Bool {
  any it in steps { identical(it, step) }
}

fn footsteps(ghosts: [Ghost]) -> List<Footstep> {
  ghosts.flat_map(it => it.walker.treads.filter_map(tread => {
    some(Footstep { tag: it.tag, print: try tread.print, after: tread.time - it.walker.start() })
  }))
}

fn counts(prints: [Print], upper: Footstep, lower: Footstep) -> Bool {
  upper.tag != lower.tag and is_overlap(prints, upper.print, lower.print)
}

fn is_overlap(prints: [Print], upper: Size, lower: Size) -> Bool {
  prints[upper].foot is not none
    and prints[lower].foot is not none
    and tracker.lies_on(prints, upper, lower)
}

pub fn Overlap.prints(self) -> (Size, Size) { (@upper.print, @lower.print) }
pub fn Overlap.place(self, prints: [Print]) -> Point { prints[@upper.print].place() }

pub fn Footstep.time(self, timing: Timing) -> F64 { @after + F64(timing.start_of(@tag)) }

// When to look at the upper print's ghost, among those that she's watching. A ghost is gone as its
// last step lands, so that one is shown an instant early.
pub fn Overlap.moment(self, watched: [Ghost], timing: Timing) -> F64 {
  upper = watched.first_where(it => it.tag == @upper.tag) else panic("an overlap joins two ghosts")
  min(@upper.time(timing), upper.walker.end() - 0.001)
}

pub fn Overlap.clashes(self, timing: Timing) -> Bool {
  not (@lower.time(timing) < @upper.time(timing))
}

pub fn clashes(overlaps: [Overlap], timing: Timing) -> List<Overlap> {
  overlaps.filter(it => it.clashes(timing))
}

// The colors that have ghosts, and that no overlap ties to another.
pub fn untied(overlaps: [Overlap], ghosts: [Ghost]) -> List<Tag> {
  Tag.all.filter(
    tag => ghosts.any(it => it.tag == tag)
      and not overlaps.any(it => it.upper.tag == tag or it.lower.tag == tag)
  )
}

// The clashes are exactly the overlaps at which, in the replay that she watches, the ghost of the
// print underneath doesn't step first. These two say so, each in one direction.
pub proof fn every_clash_is_seen(prints: [Print], borrowed: [Ghost], timing: Timing, at: Size) {
  spec listed = clashes(find(prints, borrowed), timing)

  require timing.is_mine and at < listed.size

  spec (upper, lower) = (listed[at].upper, listed[at].lower)
  spec watched = ghost.with_timing(borrowed, timing)
  claim counts(prints, upper, lower) and not (lower.time(timing) < upper.time(timing))
  claim is_seen(upper, timing, watched) and is_seen(lower, timing, watched)

  footsteps_are_seen(borrowed, timing)
}

pub proof fn no_clash_is_missed(
  prints: [Print],
  borrowed: [Ghost],
  timing: Timing,
  over: Size,
  top: Size,
  under: Size,
  bottom: Size,
  listed: List<Overlap>,
) {
  require identical(listed, clashes(find(prints, borrowed), timing))

  spec watched = ghost.with_timing(borrowed, timing)

  require timing.is_mine and over < watched.size and under < watched.size
  require top < watched[over].walker.treads.size and bottom < watched[under].walker.treads.size

  spec (later, earlier) = (watched[over].walker.treads[top], watched[under].walker.treads[bottom])

  require watched[over].tag != watched[under].tag and later.time <= earlier.time

  claim if (later.print, earlier.print) is (some(upper), some(lower)) {
    not is_overlap(prints, upper, lower) or any it in listed { it.prints() == (upper, lower) }
  }

  footstep_of(borrowed, timing, over, top)
  footstep_of(borrowed, timing, under, bottom)
}

// A ghost of the footstep's color is seen to step on its print, at its time.
spec fn is_seen(step: Footstep, timing: Timing, watched: [Ghost]) -> Bool {
  any it in watched {
    it.tag == step.tag and any tread in it.walker.treads {
      tread.print == step.print and identical(tread.time, step.time(timing))
    }
  }
}

proof fn footsteps_are_seen(borrowed: [Ghost], timing: Timing) {
  require timing.is_mine
  claim every step in footsteps(borrowed) {
    is_seen(step, timing, ghost.with_timing(borrowed, timing))
  }
}

proof fn footstep_of(borrowed: [Ghost], timing: Timing, which: Size, at: Size) {
  spec watched = ghost.with_timing(borrowed, timing)

  require timing.is_mine and which < watched.size and at < watched[which].walker.treads.size

  spec tread = watched[which].walker.treads[at]
  claim tread.print is none or any step in footsteps(borrowed) {
    step.tag == watched[which].tag
      and tread.print == step.print
      and identical(tread.time, step.time(timing))
  }
}
