// Whom the visitor has chosen for the replay's camera to follow.
import ./ghost { Ghost }
import ./notebook { Tag }
import ./plane { Point }
import ./shelf
import ./story { Caption }
import ./walker { Walker }

pub type Lead = automatic | ghost(Tag) | story

// The colors keep the chalks' order, since the cast's would give away who is who.
pub fn choices(ghosts: [Ghost], has_seen_truth: Bool) -> List<Lead> {
  claim result.has(:automatic) and result.has(:story) == has_seen_truth
  claim every tag: Tag { result.has(:ghost(tag)) == ghosts.any(it => it.tag == tag) }

  var offered: List<Lead> = [:automatic]
  for tag in Tag.all {
    if ghosts.any(it => it.tag == tag) { offered.push(:ghost(tag)) }
  }

  if has_seen_truth { offered.push(:story) }
  offered
}

pub fn Lead.label(self) -> Str {
  match self {
    :automatic => "Automatic"
    :ghost(tag) => tag.title
    :story => "The story"
  }
}

// Where the camera has to be, or none if it's left to itself. `animals` are the true ones that are
// being shown, in the order of the cast.
pub fn Lead.place(
  self,
  ghosts: [Ghost],
  animals: [Walker],
  caption: Caption?,
  time: F64,
) -> Point? {
  // A color puts the camera right on its ghost, and lets go only while that isn't about.
  claim if self is :ghost(tag) {
    match result {
      some(place) => any it in ghosts { it.tag == tag and is_at(it.walker, time, place) }
      none => every it in ghosts { it.tag != tag or it.walker.posture_at(time) is none }
    }
  }

  walkers: List<Walker> = match self {
    :automatic => []
    :ghost(tag) => ghosts.filter(it => it.tag == tag).map(it => it.walker)
    :story => (caption?.animals else []).filter_map(index => animals.get(index))
  }

  // When one of a herd runs off the end of the shelf, the next takes its turn.
  places = walkers.filter_map(walker => walker.posture_at(time)?.hips.place)
  places.first_where(place => shelf.holds(place)) else places.first()
}

spec fn is_at(walker: Walker, time: F64, place: Point) -> Bool {
  walker.posture_at(time) is some(posture) and identical(posture.hips.place, place)
}
