// A print is what the visitor can see in the rock. It doesn't say who made it, or when.
import ./animal { Animal, Side, Species }
import ./outline
import ./plane { Point, Pose }

pub data Foot { species: Species, side: Side }

// `foot` is none if the print has worn to a hollow that shows no toes.
pub data Print { pose: Pose, length: F64, foot: Foot? }

pub fn Print.place(self) -> Point { @pose.place }

// The kind and size of animal that this print points to.
pub fn Print.maker(self) -> Animal? { Animal { species: try @foot?.species, foot_length: @length } }

// Two clear prints match if they have the same shape, and lengths within a tenth of each other.
pub fn Print.matches(self, other: Print) -> Bool {
  claim if result { @foot is not none and @foot?.species == other.foot?.species }
  claim if result {
    min(@length, other.length) > 0.9 * max(@length, other.length)
  }

  (some(foot), some(other_foot)) = (@foot, other.foot) else return false
  foot.species == other_foot.species
    and min(@length, other.length) > 0.9 * max(@length, other.length)
}

// The edge of the print, on the shelf.
pub fn Print.edge(self) -> List<Point> {
  mirror = @foot?.side.sign() else 1.0
  corners = if @foot is some(foot) { outline.right_foot(foot.species) } else { outline.hollow }
  ahead = Point(@length, 0.0).turned(@pose.heading)
  outward = Point(-ahead.y, ahead.x) * mirror
  corners.map(corner => @place() + ahead * corner.x + outward * corner.y)
}

pub fn Print.covers(self, point: Point) -> Bool {
  @place().distance_to(point) < @length and outline.encloses(@edge(), point)
}

// Whether the two are close enough that they might overlap.
pub fn Print.is_near(self, other: Print) -> Bool {
  @place().distance_to(other.place()) <= 0.6 * (@length + other.length)
}

// How much of this print lies within the other, from 0 to 1.
pub fn Print.share_within(self, other: Print) -> F64 {
  if not @is_near(other) { return 0.0 }

  (own_edge, other_edge) = (@edge(), other.edge())
  var samples = List<Point>()
  for row in -6..=6 {
    for column in -6..=6 {
      point = @place() + Point(F64(column), F64(row)) * (@length / 12.0)
      if outline.encloses(own_edge, point) { samples.push(point) }
    }
  }

  F64(samples.count(point => outline.encloses(other_edge, point))) / F64(samples.size)
}

// Prints are listed from the bottom layer up, so this is the one that shows at the point.
pub fn topmost(prints: [Print], point: Point) -> Size? {
  claim match result {
    some(top) => top < prints.size
      and prints[top].covers(point)
      and every above in top + 1..prints.size { not prints[above].covers(point) }
    none => every print in prints { not print.covers(point) }
  }

  prints.find_last_where(print => print.covers(point))
}

// The print that someone means by pointing here, which may be up to `slack` meters outside it.
pub fn pointed_at(prints: [Print], point: Point, slack: F64) -> Size? {
  claim if result is some(index) { index < prints.size }

  // However near another print is, pointing inside any print gets the one on top.
  claim if prints.any(print => print.covers(point)) { result == topmost(prints, point) }

  if topmost(prints, point) is some(top) { return top }

  var nearest: Size? = none, least = slack
  for index, print in prints {
    gap = print.place().distance_to(point) - print.length / 2.0
    if gap <= least { (nearest, least) = (index, gap) }
  }

  nearest
}
