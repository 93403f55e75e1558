// Two searches for the part of a print that later ones leave uncovered.
//
// `patch_on` decides whether a print counts in the report, so it has to be exact. It measures room
// to the nearest side of an outline, and may find nothing.
//
// `cross_on` only places a mark, and always needs somewhere, as near the middle as it can. It's
// asked again after every tag, so it keeps to a coarse grid and measures to the nearest corner.
// That overstates the room beside a long side, so measuring as `patch_on` does would move crosses.
import ./outline { encloses }
import ./plane { Point }
import ./print { Print, topmost }

// In meters, all round a patch's middle, and all round a cross's if there's that much.
const patch_radius = 0.02
const room_for_cross = 0.07

// The last squares that `patch_on` tries are about a tenth of a millimeter across.
const rounds = 14

const quarters = [Point(-0.5, -0.5), Point(0.5, -0.5), Point(-0.5, 0.5), Point(0.5, 0.5)]

// A grid over a print of length 1, from its middle out.
const outward: List<Point> = List
  .filled_by(21 * 21, i => Point(F64(i % 21 - 10), F64(i / 21 - 10)) / 20.0)
  .sorted_by(offset => offset.length())

// The outlines of the later prints that may lie on this one.
fn edges_over(prints: [Print], index: Size) -> List<List<Point>> {
  prints[index + 1..].filter(it => it.is_near(prints[index])).map(it => it.edge())
}

// The middle of an uncovered patch that's 4 cm across. A grid would miss one that only just fits,
// so this goes on quartering each square that could still hold its middle. A square goes `reach`
// meters each way from its own.
pub fn patch_on(prints: [Print], index: Size) -> Point? {
  claim if result is some(middle) { topmost(prints, middle) == index }

  print = prints[index]
  (own, later) = (print.edge(), edges_over(prints, index))
  var middles: List<Point> = [print.place()], reach = print.length
  for _ in 0..rounds {
    var hopeful = List<Point>()
    for middle in middles {
      var room = depth_in(own, middle)
      for edge in later { room = min(room, -depth_in(edge, middle)) }
      if room >= patch_radius and topmost(prints, middle) == index { return middle }
      if room + Point(reach, reach).length() >= patch_radius {
        hopeful.extend(quarters.map(way => middle + way * reach))
      }
    }

    (middles, reach) = (hopeful, reach / 2.0)
  }

  none
}

// How far inside a polygon a point is, which is negative if it's outside.
fn depth_in(corners: [Point], point: Point) -> F64 {
  var least = point.distance_to(corners[0])
  for index, from in corners {
    (side, way) = (corners[(index + 1) % corners.size] - from, point - from)
    share = (way.x * side.x + way.y * side.y) / (side.x * side.x + side.y * side.y)
    nearest = from + side * share.clamp(0.0, 1.0)
    least = min(least, point.distance_to(nearest))
  }

  if encloses(corners, point) { least } else { -least }
}

// Where a stray's cross goes, so that a click on the cross gets it. That's its middle, unless a
// later print is near there and some other part shows.
pub fn cross_on(prints: [Print], index: Size) -> Point {
  print = prints[index]
  (own, later) = (print.edge(), edges_over(prints, index))
  if later.is_empty() { return print.place() }

  corners = own + later.flat_map(edge => edge)
  var best = print.place(), most_room = 0.0
  for offset in outward {
    spot = print.place() + offset * print.length
    if not encloses(own, spot) or later.any(edge => encloses(edge, spot)) { continue }
    room = corners.map(corner => corner.distance_to(spot)).min() else panic("an edge has corners")
    if room >= room_for_cross { return spot }
    if room > most_room { (best, most_room) = (spot, room) }
  }

  best
}
