// Everyone who takes part in a replay, and how its clock and its camera keep up with them.
import ./ghost { Ghost }
import ./plane { Point, middle_of }
import ./walker { Walker }

// The camera takes in those who are within this many meters of the one that it's following.
const company = 14.0

// But it's never drawn further away than this, since a phone shows only some 5 meters each way.
const leash = 3.0

// Left to itself, the camera follows the first of the walkers who is on the shelf.
pub data Show { walkers: List<Walker> }

// The ghosts are what she has come to see, so they go first, in the order of the cast.
pub fn Show.new(animals: [Walker], ghosts: [Ghost]) -> Show {
  Show { walkers: ghosts.sorted_by(it => it.original).map(it => it.walker) + animals.list() }
}

pub fn Show.start(self) -> F64 { @walkers.map(walker => walker.start()).min() else 0.0 }
pub fn Show.end(self) -> F64 { @walkers.map(walker => walker.end()).max() else 0.0 }

// The time some seconds later. A stretch when nobody is about is skipped.
pub fn Show.advance(self, time: F64, seconds: F64) -> F64 {
  later = time + seconds
  remaining =
    @walkers.filter_map(walker => if walker.end() > later { some(walker.start()) } else { none })
  next_start = remaining.min() else return @end()
  max(later, next_start)
}

pub fn Show.focus(self, time: F64) -> Point? {
  places = @walkers.filter_map(walker => walker.posture_at(time)?.hips.place)
  lead = try places.first()
  middle = middle_of(places.filter(place => place.distance_to(lead) < company))
  lead.toward(middle, min(0.7, leash / lead.distance_to(middle)))
}
