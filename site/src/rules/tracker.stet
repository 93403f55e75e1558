// Answers a question as a careful visitor would. The tracker is given the prints and nothing else,
// and it has no answer unless they settle the matter.
import ./print { Print }
import ./plane { Point, turn_between }
import ./question { Finding, Flag, Question }
import ./shelf
import ./tape { stride_from }

// A smaller overlap, or a smaller difference in km/h, would be too fine to judge by eye.
const least_overlap = 0.15
const least_lead = 2.5

pub fn answer(prints: [Print], question: Question) -> Finding? {
  match question {
    :gait(flag) => gait(prints, flag)
    :lost_foot(flag, place) => lost_foot(prints, flag, place)
    :drink(flag) => drink(prints, flag)
    :order(a, b) => order(prints, a, b)
    :bolt(flag) => bolt(prints, flag)
    :faster(a, b) => faster(prints, a, b)
    :headcount => headcount(prints)
  }
}

fn gait(prints: [Print], flag: Size) -> Finding? {
  stride = try stride_from(prints, flag)
  Finding { answer: :gait(stride.gait()), evidence: stride.prints() }
}

// If the prints a step behind and a step ahead are of one foot, the other foot fell between them.
fn lost_foot(prints: [Print], flag: Size, place: Point) -> Finding? {
  near = matching(prints, flag)
    .filter(index => prints[index].place().distance_to(place) < 4.0 * prints[index].length)
  [one, other] = near else return none
  is_between = prints[one].pose.sees(place).x * prints[other].pose.sees(place).x < 0.0
  if not is_between or prints[one].foot != prints[other].foot { return none }
  Finding { answer: :side((try prints[one].foot).side.other()), evidence: [one, other] }
}

// A drinker leaves its two feet side by side on the old shoreline.
fn drink(prints: [Print], flag: Size) -> Finding? {
  on_shore = matching(prints, flag).filter(index => is_on_shore(prints[index].place()))
  var found = List<Finding>()
  for left in on_shore {
    for right in on_shore {
      if is_stance(prints[left], prints[right]) {
        found.push(Finding { answer: :print(left), evidence: [left, right] })
      }
    }
  }

  only(found)
}

fn is_on_shore(place: Point) -> Bool { place.y < shelf.shore_at(place.x) + 1.0 }

fn is_stance(left: Print, right: Print) -> Bool {
  seen = left.pose.toward(right.pose, 0.5).sees(right.place()) / left.length
  left.foot?.side == :left
    and right.foot?.side == :right
    and seen.x.abs() < 0.2
    and 0.0 < seen.y < 0.8
    and turn_between(left.pose.heading, right.pose.heading).abs() < 0.5
}

// Whoever came first is underneath wherever the two tracks overlap.
fn order(prints: [Print], a: Size, b: Size) -> Finding? {
  if prints[a].matches(prints[b]) { return none }
  match (trodden(prints, a, b), trodden(prints, b, a)) {
    (some(pair), none) => Finding { answer: :flag(:a), evidence: pair }
    (none, some(pair)) => Finding { answer: :flag(:b), evidence: pair }
    else => none
  }
}

// A print like `under` and a print like `over` that lies on it, as near to `under` as there are.
pub fn trodden(prints: [Print], under: Size, over: Size) -> List<Size>? {
  uppers = matching(prints, over)
  var pairs = List<List<Size>>()
  for lower in matching(prints, under) {
    for upper in uppers {
      if lies_on(prints, upper, lower) { pairs.push([lower, upper]) }
    }
  }

  pairs.min_by(pair => prints[pair[0]].place().distance_to(prints[under].place()))
}

// Whether one print covers enough of another to settle which came first.
pub fn lies_on(prints: [Print], upper: Size, lower: Size) -> Bool {
  lower < upper and prints[lower].share_within(prints[upper]) >= least_overlap
}

// A run begins at a print that's the middle of a walking stride and the start of a running one.
fn bolt(prints: [Print], flag: Size) -> Finding? {
  var found = List<Finding>()
  for index in matching(prints, flag) {
    before = stride_from(prints, index) else continue
    after = stride_from(prints, before.middle) else continue
    if before.gait() == :walking and after.gait() == :running {
      found.push(Finding { answer: :print(after.first), evidence: after.prints() })
    }
  }

  only(found)
}

fn faster(prints: [Print], a: Size, b: Size) -> Finding? {
  (first, second) = (try stride_from(prints, a), try stride_from(prints, b))
  lead = first.kilometers_an_hour() - second.kilometers_an_hour()
  if lead.abs() < least_lead { return none }
  flag = if lead > 0.0 { Flag.a } else { Flag.b }
  Finding { answer: :flag(flag), evidence: first.prints() + second.prints() }
}

// The clear prints have to fall into kinds, with none that could be of two.
fn headcount(prints: [Print]) -> Finding? {
  var kinds = List<Size>()
  for index, print in prints {
    if print.foot is not none and not kinds.any(kind => print.matches(prints[kind])) {
      kinds.push(index)
    }
  }

  if prints.any(print => kinds.count(kind => print.matches(prints[kind])) > 1) { return none }

  // The examples come from the middle of the shelf, so that they can be seen together.
  examples = kinds.filter_map(kind => {
    matching(prints, kind).min_by(index => (prints[index].place().x - shelf.length / 2.0).abs())
  })

  Finding { answer: :count(kinds.size), evidence: examples }
}

fn matching(prints: [Print], flag: Size) -> List<Size> {
  var found = List<Size>()
  for index, print in prints {
    if print.matches(prints[flag]) { found.push(index) }
  }

  found
}

fn only(findings: [Finding]) -> Finding? {
  [finding] = findings else return none
  finding
}
