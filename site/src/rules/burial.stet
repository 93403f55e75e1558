// A print is buried if later ones leave no patch of it, 4 cm across, to point at.
import ./outline { encloses }
import ./plane { Point }
import ./print { Print, topmost }

const patch_radius = 0.02

// The search's last squares are about a tenth of a millimeter across.
const rounds = 14

const quarters = [Point(-0.5, -0.5), Point(0.5, -0.5), Point(-0.5, 0.5), Point(0.5, 0.5)]

pub fn find(prints: [Print]) -> List<Size> {
  claim every index in 0..prints.size { result.has(index) == (patch_on(prints, index) is none) }

  var buried = List<Size>()
  for index in 0..prints.size {
    if patch_on(prints, index) is none { buried.push(index) }
  }

  buried
}

// The middle of such a patch. A grid would miss one that only just fits, so this goes on quartering
// each square that could still hold its middle. A square goes `reach` meters each way from its own.
pub fn patch_on(prints: [Print], index: Size) -> Point? {
  claim if result is some(middle) { topmost(prints, middle) == index }

  print = prints[index]
  own = print.edge()
  later = prints[index + 1..].filter(it => it.is_near(print)).map(it => it.edge())
  var middles: List<Point> = [print.place()], reach = print.length
  for _ in 0..rounds {
    var hopeful = List<Point>()
    for middle in middles {
      var room = depth_in(own, middle)
      for edge in later { room = min(room, -depth_in(edge, middle)) }
      if room >= patch_radius and topmost(prints, middle) == index { return middle }
      if room + Point(reach, reach).length() >= patch_radius {
        hopeful.extend(quarters.map(way => middle + way * reach))
      }
    }

    (middles, reach) = (hopeful, reach / 2.0)
  }

  none
}

// How far inside a polygon a point is, which is negative if it's outside.
fn depth_in(corners: [Point], point: Point) -> F64 {
  var least = point.distance_to(corners[0])
  for index, from in corners {
    (side, way) = (corners[(index + 1) % corners.size] - from, point - from)
    share = (way.x * side.x + way.y * side.y) / (side.x * side.x + side.y * side.y)
    nearest = from + side * share.clamp(0.0, 1.0)
    least = min(least, point.distance_to(nearest))
  }

  if encloses(corners, point) { least } else { -least }
}
