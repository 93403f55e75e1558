// What a tape between two prints can tell, going only by what's in the rock.
import ./animal { Animal, Gait }
import ./plane { Pose, turn_between }
import ./print { Foot, Print }

// The most that a stride can be, in foot lengths, at a sprint and in a tight turn.
const longest_stride = 17.0
const turning_stride = 6.0

// In radians a step.
const sharpest_turn = 1.1

// Three prints in a row, by their positions in the slab. `length` is from `first` to `last`.
pub data Stride { first: Size, middle: Size, last: Size, length: F64, maker: Animal }

pub fn Stride.gait(self) -> Gait { @maker.gait_at(@length) }
pub fn Stride.foot_lengths(self) -> F64 { @length / @maker.foot_length }
pub fn Stride.kilometers_an_hour(self) -> F64 { 3.6 * @maker.speed_at(@length) }
pub fn Stride.prints(self) -> List<Size> { [@first, @middle, @last] }

// Only a stride gives a speed. The other cases say why the tape doesn't span one.
pub type Reading = stride(Stride) | worn | mismatched | opposite_feet | several_strides | gap

pub fn read_tape(prints: [Print], from: Size, to: Size) -> Reading {
  // No speed is ever read between two different feet, or between prints that don't match.
  claim if result is :stride(_) {
    prints[from].foot == prints[to].foot and prints[from].matches(prints[to])
  }

  is_backward = prints[from].pose.sees(prints[to].place()).x < 0.0
  (first, last) = if is_backward { (to, from) } else { (from, to) }
  (some(foot), some(last_foot)) = (prints[first].foot, prints[last].foot) else return :worn
  if not prints[from].matches(prints[to]) { return :mismatched }
  if foot.side != last_foot.side { return :opposite_feet }
  read_span(prints, first, last, foot)
}

// Reads the tape between two prints of the same foot.
fn read_span(prints: [Print], first: Size, last: Size, foot: Foot) -> Reading {
  length = prints[first].place().distance_to(prints[last].place())
  if length > longest_stride * prints[first].length { return :several_strides }

  // In a tight turn, prints from before and after a stride crowd in beside it, and prove nothing.
  between = prints_between(prints, prints[first], prints[last])
  inside = between.filter(((_, along)) => 0.2 < along < 0.8)
  is_crowded = inside.size > 1 or inside.any(((index, _)) => prints[index].foot == foot)
  if is_crowded and length > turning_stride * prints[first].length { return :several_strides }

  // Two strides of a walk are as long as one of a run. To be sure that it's one stride, there has
  // to be just one print between the ends, of the other foot and about halfway along.
  [(middle, along)] = between else return :gap
  is_in_line = follows(prints[first], prints[middle]) and follows(prints[middle], prints[last])
  if prints[middle].foot == foot or not is_in_line or not 0.3 < along < 0.7 { return :gap }

  foot_length = (prints[first].length + prints[last].length) / 2.0
  :stride(Stride {
    first,
    middle,
    last,
    length,
    maker: Animal { species: foot.species, foot_length },
  })
}

// The stride that starts at a print, if the whole of it survives.
pub fn stride_from(prints: [Print], first: Size) -> Stride? {
  start = prints[first]
  var next: Size? = none, least = F64.infinity()
  for index, print in prints {
    if index == first or print.foot != start.foot or not print.matches(start) { continue }
    seen = start.pose.sees(print.place())
    if seen.x > seen.y.abs() and seen.length() < least { (next, least) = (index, seen.length()) }
  }

  :stride(stride) = read_tape(prints, first, try next) else return none
  stride
}

// The print of each step after one print and up to another, if the tape reads every stride there.
pub fn steps_to(prints: [Print], from: Size, to: Size) -> List<Size>? {
  var steps = List<Size>()
  for _ in 0..prints.size {
    stride = try any_stride_from(prints, steps.last() else from)
    steps.push(stride.middle)
    if stride.last == to { steps.push(to) }
    if steps.last() == to { return steps }
  }

  none
}

// `stride_from` tries only the nearest print that's straight ahead, which is the one that a visitor
// would. This also finds a stride in a turn, or beside the track that the animal came in by.
fn any_stride_from(prints: [Print], first: Size) -> Stride? {
  start = prints[first]
  for last, print in prints {
    if print.foot != start.foot or start.pose.sees(print.place()).x <= 0.0 { continue }
    if read_tape(prints, first, last) is :stride(stride) { return stride }
  }

  none
}

fn follows(behind: Print, ahead: Print) -> Bool {
  behind.pose.sees(ahead.place()).x > 0.0
    and turn_between(behind.pose.heading, ahead.pose.heading).abs() < sharpest_turn
}

// The matching prints that lead along the tape, each with how far along it is, from 0 to 1.
pub fn prints_between(prints: [Print], first: Print, last: Print) -> List<(Size, F64)> {
  (start, end) = (first.place(), last.place())
  tape = Pose { place: start, heading: start.heading_to(end) }
  var found = List<(Size, F64)>()
  for index, print in prints {
    if print == first or print == last or not (print.matches(first) or print.matches(last)) {
      continue
    }

    seen = tape.sees(print.place()) / start.distance_to(end)
    is_same_way = turn_between(tape.heading, print.pose.heading).abs() < 1.8
    if is_same_way and 0.0 < seen.x < 1.0 and seen.y.abs() < 0.7 { found.push((index, seen.x)) }
  }

  found
}
