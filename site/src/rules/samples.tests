// Prints for tests to lay out by hand.
import ./animal { Side, Species }
import ./plane { Point, Pose }
import ./print { Foot, Print }

// A print that points along the shelf, 20 cm to its own side of the line y = `lane`.
pub fn clear(
  x: F64,
  side: Side,
  lane: F64 = 4.0,
  species: Species = :spadebill,
  length: F64 = 0.5,
) -> Print {
  pose = Pose { place: Point(x, lane + 0.2 * side.sign()), heading: 0.0 }
  Print { pose, length, foot: Foot { species, side } }
}

pub fn hollow(x: F64, side: Side) -> Print { Print { ..clear(x, side), foot: none } }

// Prints at these distances along the shelf, beginning with a left foot.
pub fn track(xs: [F64], lane: F64 = 4.0, species: Species = :spadebill) -> List<Print> {
  List.filled_by(xs.size, i => clear(xs[i], if i % 2 == 0 { :left } else { :right }, lane, species))
}
