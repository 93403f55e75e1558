// Joins the prints that the visitor has tagged as one animal's into a trail, and fills in the steps
// that must have come between them. This goes only by what's in the rock.
import ./animal { Animal, Side, Species }
import ./chain
import ./plane { Point, Pose }
import ./print { Print }
import ./tape

// In foot lengths. A walking step is taken for granted where nothing shows otherwise.
const usual_step = 2.5
const shortest_step = 2.1
const longest_step = 8.5

// `print` is none for a step that has been filled in.
pub data Step { pose: Pose, side: Side, print: Size? }

pub type Trail { pub readonly animal: Animal, pub readonly steps: List<Step> }
  // Left and right alternate, whichever prints were tagged.
  claim every i in 1..@steps.size { @steps[i].side != @steps[i - 1].side }

// Returns none until there's a clear print to say what kind of animal it was.
pub fn follow(prints: [Print], tagged: [Size]) -> Trail? {
  claim if result is some(trail) {
    every step in trail.steps { is_true_to(prints, step) }
  }

  typical = try typical_print(prints, tagged)
  animal = try typical.maker()
  order = walking_order(prints, tagged, typical)
  line = order.map(index => prints[index])
  counted = List<Int?>.filled_by(order.size, position => {
    tape.steps_to(prints, try order.get(position - 1), order[position])?.size
  })

  step_lengths = List.filled_by(line.size, position => {
    step_before(prints, line, position, counted[position])
  })

  first = Step { pose: line[0].pose, side: first_side(line), print: order[0] }
  var trail = Trail { animal, steps: [first] }
  for position in 1..order.size {
    invariant every step in trail.steps { is_true_to(prints, step) }

    distance = line[position - 1].place().distance_to(line[position].place())
    step_length = step_near(step_lengths, position) else usual_step * animal.foot_length
    estimate = if counted[position] is some(count) { F64(count) } else { distance / step_length }
    trail.walk_to(prints, order[position], estimate)
  }

  trail
}

// A few prints of a track that doubles back don't say at which end it turned. So they're put in
// order along with the other clear prints that the animal left. A trail with strays in it leaves
// that track, and has only its tags to go by.
fn walking_order(prints: [Print], tagged: [Size], typical: Print) -> List<Size> {
  if not tagged.all(index => could_match(prints[index], typical)) {
    return chain.in_order(prints, tagged)
  }

  all = List<Size>.filled_by(prints.size, index => index)
  track = all.filter(index => tagged.has(index) or prints[index].matches(typical))
  chain.in_order(prints, track).filter(index => tagged.has(index))
}

// A hollow could have been any foot of its size.
fn could_match(print: Print, typical: Print) -> Bool {
  foot = if print.foot is none { typical.foot } else { print.foot }
  Print { ..print, foot }.matches(typical)
}

// A step on a print is where that print is, and is never the wrong foot for it.
spec fn is_true_to(prints: [Print], step: Step) -> Bool {
  index = step.print else return true
  print = prints.get(index) else return false
  identical(step.pose, print.pose) and print.foot?.side != some(step.side.other())
}

// Goes on to a print, in about `estimate` steps.
fn Trail.walk_to(edit self, prints: [Print], index: Size, estimate: F64) {
  proved require every step in @steps { is_true_to(prints, step) }
  claim every step in @steps { is_true_to(prints, step) }

  print = prints[index]
  last = @steps[@steps.size - 1]
  count = step_count(estimate, last.side, print.foot?.side)
  end = Step { pose: print.pose, side: side_after(last.side, count), print: index }
  for taken in 1..count {
    side = side_after(last.side, taken)
    pose = pose_between(@animal, last, end, F64(taken) / F64(count), side)
    @steps.push(Step { pose, side, print: none })
  }

  @steps.push(end)
}

// A trail that begins with hollows counts back from its first clear print.
fn first_side(line: [Print]) -> Side {
  claim if line.first()?.foot is some(foot) { result == foot.side }

  for position, print in line {
    if print.foot is some(foot) { return side_after(foot.side, position) }
  }

  :left
}

fn side_after(side: Side, steps: Int) -> Side {
  if steps % 2 == 0 { side } else { side.other() }
}

// The number of steps nearest to the estimate that leads from one foot to the other.
fn step_count(estimate: F64, from: Side, to: Side?) -> Int {
  claim result >= 1
  claim if to is some(side) { side_after(from, result) == side }

  nearest = estimate.round().to_int_clamped(1, 1000)
  if to is none or to == side_after(from, nearest) { return nearest }
  if nearest == 1 or estimate > F64(nearest) { nearest + 1 } else { nearest - 1 }
}

// Whether the rock settles how many steps there are. The tape has to read every stride from the
// first print to the last, and find these very steps, which it doesn't if there's a stray between
// them.
pub fn Trail.is_measured(self, prints: [Print]) -> Bool {
  (some(first), some(last)) = (@steps.first()?.print, @steps.last()?.print) else return false
  measured = tape.steps_to(prints, first, last) else return false
  if measured.size != @steps.size - 1 { return false }
  for index, step in @steps[1..] {
    if step.print is some(print) and print != measured[index] { return false }
  }

  true
}

// How far the body moves on the way to one of the steps.
pub fn Trail.step_length(self, step: Size) -> F64 {
  @steps[step - 1].midline(@animal).distance_to(@steps[step].midline(@animal))
}

// The point beside a step that's on the middle of the track.
fn Step.midline(self, animal: Animal) -> Point {
  @pose.offset(0.0, -@side.sign() * animal.species.straddle * animal.foot_length)
}

// Where a foot would fall, some share of the way from one step to another.
fn pose_between(animal: Animal, from: Step, to: Step, share: F64, side: Side) -> Pose {
  straddle = animal.species.straddle * animal.foot_length
  (start, end) = (from.midline(animal), to.midline(animal))
  middle = Pose { place: start.toward(end, share), heading: start.heading_to(end) }
  Pose { ..middle, place: middle.offset(0.0, side.sign() * straddle) }
}

// The length of a step on the way to a position, going by the nearest one that's known.
fn step_near(step_lengths: [F64?], position: Int) -> F64? {
  for distance in 0..step_lengths.size {
    for other in [position + distance, position - distance] {
      if step_lengths.get(other) is some(some(length)) { return length }
    }
  }

  none
}

// The length of a step on the way to `line[position]`, if the tape has `counted` those steps or
// there looks to be just one. A shuffle is left out, since it's no guide to the steps round it.
fn step_before(prints: [Print], line: [Print], position: Int, counted: Int?) -> F64? {
  gap = try gap_before(line, position)
  (from, to) = (line[position - 1], line[position])
  if counted is some(count) {
    step = gap / F64(count)
    return if step > shortest_step { step * to.length } else { none }
  }

  is_same_foot = to.foot is not none and from.foot == to.foot
  if is_same_foot or not shortest_step < gap < longest_step { return none }
  if not tape.prints_between(prints, from, to).is_empty() { return none }

  if is_amid_walk(line, position) and not is_short(gap) { none } else { gap * to.length }
}

// A long gap is several steps, and not a leap, if the trail is a walk wherever it goes on from it.
fn is_amid_walk(line: [Print], position: Int) -> Bool {
  sides = [-1, 1]
    .map(way => [1, 2].filter_map(away => gap_before(line, position + way * away)))
    .filter(gaps => not gaps.is_empty())
  not sides.is_empty() and sides.all(gaps => gaps.any(is_short))
}

// In foot lengths.
fn gap_before(line: [Print], position: Int) -> F64? {
  (from, to) = (try line.get(position - 1), try line.get(position))
  from.place().distance_to(to.place()) / to.length
}

fn is_short(gap: F64) -> Bool { gap < 1.6 * usual_step }

// A clear print of the commonest species, at their middle size, so a stray doesn't count.
fn typical_print(prints: [Print], tagged: [Size]) -> Print? {
  chosen = tagged.map(index => prints[index])
  species = try Species.all.max_by(kind => chosen.count(print => print.foot?.species == kind))
  alike = chosen.filter(print => print.foot?.species == species).sorted_by(print => print.length)
  alike.get(alike.size / 2)
}
