// Finds patches of rock for tests to point at and to look at. These go by the prints' outlines and
// the times of their footfalls, and not by `topmost` or the order of the layers, which they check.
import ./dig { Dig }
import ./outline { encloses }
import ./plane { Point, Pose }
import ./print { Print }
import ./slab { Slab }

const grid: List<Point> = List
  .filled_by(61 * 61, i => Point(F64(i % 61 - 30), F64(i / 61 - 30)) / 60.0)
  .sorted_by(step => step.length())

// The middle of a patch that's within all of these prints, and that no foot trod on after the last.
pub fn patch_in(slab: Slab, within: [Size], radius: F64, shift: Point = Point(0.0, 0.0)) -> Point? {
  print = slab.prints[within[0]]
  edges = within.map(index => slab.prints[index].edge())
  later_edges = edges_after(slab, within[within.size - 1], print)
  for step in grid {
    middle = print.place() + (step + shift) * print.length
    if not edges.all(it => encloses(it, middle)) { continue }
    if later_edges.any(it => encloses(it, middle)) { continue }
    if (edges + later_edges).all(it => keeps_away(it, middle, radius)) { return middle }
  }

  none
}

// A patch 4 cm across may only just fit, so this tries between the points of the grid too.
pub fn snug_patch_in(slab: Slab, print: Size) -> Point? {
  for at in 0..9 {
    shift = Point(F64(at % 3), F64(at / 3)) / 180.0
    if patch_in(slab, [print], 0.02, shift: shift) is some(middle) { return middle }
  }

  none
}

// The middle of about the widest such patch, which is at least 3 cm across.
pub fn widest_patch_in(slab: Slab, within: [Size]) -> Point {
  for radius in [0.05, 0.035, 0.025, 0.015] {
    if patch_in(slab, within, radius) is some(middle) { return middle }
  }

  panic("too little of print {within[0]} shows")
}

// The two prints that settle who came first, in the order in which they were made.
pub fn crossing_of(dig: Dig) -> (Size, Size) {
  puzzle = dig.puzzles.first_where(it => it.question is :order(_, _)) else panic("tracks cross")
  [earlier, later] = puzzle.finding.evidence.sorted_by(print => dig.slab.footfall_of(print).time)
    else panic("there are two")
  (earlier, later)
}

// A point in the earlier print that's on the rim of mud round the later one.
pub fn rim_across(slab: Slab, earlier: Size, later: Size) -> Point {
  (under, over) = (slab.prints[earlier], slab.prints[later])
  edge = over.edge()
  var points = List<Point>()
  for index in 1..edge.size {
    side = Pose { place: edge[index], heading: edge[index - 1].heading_to(edge[index]) }
    points.extend([-0.025, 0.025].map(share => side.offset(0.0, share * over.length)))
  }

  later_edges = edges_after(slab, earlier, under)
  points
      .filter(point => under.covers(point) and not later_edges.any(it => encloses(it, point)))
      .min_by(point => point.distance_to(under.place()))
    else panic("the rim is hidden")
}

// The outlines, round about `near`, of the prints that were made after this one.
fn edges_after(slab: Slab, print: Size, near: Print) -> List<List<Point>> {
  var edges = List<List<Point>>()
  for index, other in slab.prints {
    is_near = other.place().distance_to(near.place()) < other.length + near.length
    if is_near and slab.footfall_of(index).time > slab.footfall_of(print).time {
      edges.push(other.edge())
    }
  }

  edges
}

fn keeps_away(edge: [Point], point: Point, distance: F64) -> Bool {
  for index, from in edge {
    (side, offset) = (edge[(index + 1) % edge.size] - from, point - from)
    along = (offset.x * side.x + offset.y * side.y) / (side.x * side.x + side.y * side.y)
    if offset.distance_to(side * along.clamp(0.0, 1.0)) < distance { return false }
  }

  true
}
