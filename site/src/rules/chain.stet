// Puts prints in the order in which one animal would have made them.
import ./plane { turn_between }
import ./print { Print }
import ./shelf

// This makes the likeliest links first, until all the prints are in one chain. Unlike sorting them
// along the shelf, it can follow a track that doubles back.
pub fn in_order(prints: [Print], chosen: [Size]) -> List<Size> {
  count = chosen.size
  var next = List<Size?>.filled(count, none), is_first = List.filled(count, true)

  // For a print at one end of a chain, this is the print at its other end.
  var far_end = List.filled_by(count, i => i)
  for (_, from, to) in links(chosen.map(index => prints[index])) {
    if next[from] is not none or not is_first[to] or far_end[from] == to { continue }
    (next[from], is_first[to]) = (to, false)
    (first, last) = (far_end[from], far_end[to])
    far_end[first] = last
    far_end[last] = first
  }

  var order = List<Size>(), at = is_first.find(true)
  while at is some(position) {
    order.push(chosen[position])
    at = next[position]
  }

  order
}

// Every way to go from one print to another, with its cost, cheapest first.
fn links(prints: [Print]) -> List<(F64, Size, Size)> {
  var all = List<(F64, Size, Size)>()
  for from, behind in prints {
    for to, ahead in prints {
      if from != to { all.push((cost(behind, ahead), from, to)) }
    }
  }

  all.sorted_by(link => link.0)
}

// A likely next print is near, lies ahead, and points much the same way. An animal that's about to
// leave the shelf is unlikely to turn round onto the track that it came in by.
fn cost(behind: Print, ahead: Print) -> F64 {
  half = behind.pose.toward(ahead.pose, 0.5).sees(ahead.place())
  turn = turn_between(behind.pose.heading, ahead.pose.heading).abs()
  is_leaving = not 0.0 < behind.pose.offset(10.0, 0.0).x < shelf.length
  unlikely = if is_leaving and turn > 2.5 { 200.0 } else if half.x < 0.0 { 100.0 } else { 0.0 }
  sideways = max(0.0, half.y.abs() - 0.7 * ahead.length)
  half.x.abs() + 3.0 * sideways + 0.3 * turn * turn + unlikely
}
