// Everyone who takes part in a replay, and how its clock and its camera keep up with them.
import ./ghost { Ghost }
import ./plane { Point, middle_of }
import ./walker { Walker }

// The camera takes in those who are within this many meters of the one that it's following.
const company = 14.0

// The camera follows the first of the walkers who is on the shelf.
pub data Show { walkers: List<Walker> }

pub fn Show.new(animals: [Walker], ghosts: [Ghost]) -> Show {
  Show { walkers: animals.list() + ghosts.map(it => it.walker) }
}

pub fn Show.start(self) -> F64 { @walkers.map(walker => walker.start()).min() else 0.0 }
pub fn Show.end(self) -> F64 { @walkers.map(walker => walker.end()).max() else 0.0 }

// The time some seconds later. A stretch when nobody is about is skipped.
pub fn Show.advance(self, time: F64, seconds: F64) -> F64 {
  later = time + seconds
  remaining =
    @walkers.filter_map(walker => if walker.end() > later { some(walker.start()) } else { none })
  next_start = remaining.min() else return @end()
  max(later, next_start)
}

pub fn Show.focus(self, time: F64) -> Point? {
  places = @walkers.filter_map(walker => walker.posture_at(time)?.hips.place)
  lead = try places.first()
  lead.toward(middle_of(places.filter(place => place.distance_to(lead) < company)), 0.7)
}
