// Whether her timing fits the rock, and whether any timing could.
import ./notebook { Start, Tag, Timing, latest_start }
import ./overlap { Overlap }

pub type Verdict = nothing_to_check | fits | clashes | none_fits

pub fn judge(overlaps: [Overlap], timing: Timing) -> Verdict {
  claim (result == :nothing_to_check) == overlaps.is_empty()
  claim (result == :fits) == (not overlaps.is_empty() and clears(timing, overlaps))

  // She's never told to give up while there's a timing to find, nor left to look for one in vain.
  claim (result == :none_fits) == every other: Timing { not clears(other, overlaps) }

  if overlaps.is_empty() { return :nothing_to_check }
  if not overlaps.any(it => it.clashes(timing)) { return :fits }
  if earliest_fit(overlaps) is none { :none_fits } else { :clashes }
}

spec fn clears(timing: Timing, overlaps: [Overlap]) -> Bool {
  every it in overlaps { not it.clashes(timing) }
}

// Everyone begins at 0:00, and a start is put off by a second only when a clash leaves no other
// way. So if one has to go past the latest, no timing fits.
fn earliest_fit(overlaps: [Overlap]) -> Timing? {
  claim match result {
    some(timing) => clears(timing, overlaps)
    none => every other: Timing { not clears(other, overlaps) }
  }

  var timing = Timing { is_mine: true }
  while overlaps.first_where(it => it.clashes(timing)) is some(clash) {
    invariant every other: Timing { not clears(other, overlaps) or is_no_later(timing, other) }

    prove every other: Timing {
      not clears(other, overlaps)
        or other.start_of(clash.upper.tag) > timing.start_of(clash.upper.tag)
    } by {
      if clears(other, overlaps) { upper_has_to_wait(clash, timing, other) }
    }

    start = timing.start_of(clash.upper.tag)
    if start == latest_start { return none }
    timing.starts[clash.upper.tag] = start + 1
  }

  timing
}

spec fn is_no_later(timing: Timing, other: Timing) -> Bool {
  every tag: Tag { timing.start_of(tag) <= other.start_of(tag) }
}

// Putting off the ghost underneath never clears a clash.
proof fn upper_has_to_wait(clash: Overlap, timing: Timing, other: Timing) {
  require clash.clashes(timing) and not clash.clashes(other) and is_no_later(timing, other)
  claim other.start_of(clash.upper.tag) > timing.start_of(clash.upper.tag)

  (upper, lower) = (clash.upper, clash.lower)
  stays_first(lower.after, timing.start_of(lower.tag), other.start_of(lower.tag), upper.time(other))
}

// Rounding can't make a sooner start come out later.
proof fn stays_first(after: F64, sooner: Start, start: Start, time: F64) {
  require sooner <= start and after + F64(start) < time
  claim after + F64(sooner) < time
}

// The colors whose tags she should check. Each is in a group that no timing fits, and that would
// fit without any one of its members, so a color that merely crosses their path isn't named.
pub fn suspects(overlaps: [Overlap]) -> List<Tag> {
  var groups: List<List<Tag>> = [[]]
  for tag in Tag.all { groups.append(groups.map(group => group + [tag])) }

  var knots = List<List<Tag>>()
  for group in groups.sorted_by(group => group.size) {
    if knots.any(knot => knot.all(tag => group.has(tag))) { continue }
    if earliest_fit(among(overlaps, group)) is none { knots.push(group) }
  }

  Tag.all.filter(tag => knots.any(knot => knot.has(tag)))
}

fn among(overlaps: [Overlap], colors: [Tag]) -> List<Overlap> {
  overlaps.filter(it => colors.has(it.upper.tag) and colors.has(it.lower.tag))
}
