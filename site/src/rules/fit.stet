// Whether her timing fits the rock, and whether any timing could.
import ./notebook { Tag, Timing, latest_start }
import ./overlap { Overlap }

pub type Verdict = nothing_to_check | fits | clashes | none_fits

pub fn judge(overlaps: [Overlap], timing: Timing) -> Verdict {
  claim (result == :nothing_to_check) == overlaps.is_empty()
  claim (result == :fits) == (not overlaps.is_empty() and clears(timing, overlaps))

  // She's never told to give up while there's a timing to find, nor left to look for one in vain.
  claim (result == :none_fits) == every other: Timing { not clears(other, overlaps) }

  if overlaps.is_empty() { return :nothing_to_check }
  if not overlaps.any(it => it.clashes(timing)) { return :fits }
  if earliest_fit(overlaps) is none { :none_fits } else { :clashes }
}

spec fn clears(timing: Timing, overlaps: [Overlap]) -> Bool {
  every it in overlaps { not it.clashes(timing) }
}

// Everyone begins at 0:00, and a start is put off by a second only when a clash leaves no other
// way. So if one has to go past the latest, no timing fits.
fn earliest_fit(overlaps: [Overlap]) -> Timing? {
  claim match result {
    some(timing) => clears(timing, overlaps)
    none => every other: Timing { not clears(other, overlaps) }
  }

  var timing = Timing { is_mine: true }
  while overlaps.first_where(it => it.clashes(timing)) is some(clash) {
    start = timing.start_of(clash.upper.tag)
    if start == latest_start { return none }
    timing.starts[clash.upper.tag] = start + 1
  }

  timing
}

// The colors whose tags she should check. Each is in a group that no timing fits, and that would
// fit without any one of its members, so a color that merely crosses their path isn't named.
pub fn suspects(overlaps: [Overlap]) -> List<Tag> {
  var groups: List<List<Tag>> = [[]]
  for tag in Tag.all { groups.append(groups.map(group => group + [tag])) }

  var knots = List<List<Tag>>()
  for group in groups.sorted_by(group => group.size) {
    if knots.any(knot => knot.all(tag => group.has(tag))) { continue }
    if earliest_fit(among(overlaps, group)) is none { knots.push(group) }
  }

  Tag.all.filter(tag => knots.any(knot => knot.has(tag)))
}

fn among(overlaps: [Overlap], colors: [Tag]) -> List<Overlap> {
  overlaps.filter(it => colors.has(it.upper.tag) and colors.has(it.lower.tag))
}
