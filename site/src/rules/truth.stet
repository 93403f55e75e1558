// Answers a question from the scene that was acted out. This shares no reasoning with the tracker,
// so that each is a check on the other.
import ./animal { Gait }
import ./mud { Footfall }
import ./plane { Point }
import ./question { Answer, Flag, Question }
import ./slab { Slab }

pub fn answer(slab: Slab, question: Question) -> Answer? {
  match question {
    :gait(flag) => :gait(try gait(slab, slab.footfall_of(flag)))
    :lost_foot(flag, place) => :side((try lost_at(slab, slab.footfall_of(flag).animal, place)).side)
    :drink(flag) => :print(try drink(slab, slab.footfall_of(flag).animal))
    :order(a, b) => :flag(try order(slab, slab.footfall_of(a).animal, slab.footfall_of(b).animal))
    :bolt(flag) => :print(try bolt(slab, slab.footfall_of(flag).animal))
    :faster(a, b) => :flag(if (try speed(slab, a)) > (try speed(slab, b)) { :a } else { :b })
    :headcount => :count(slab.scene.cast.size)
  }
}

// A stride that's half a walk and half a run has no one gait.
fn gait(slab: Slab, from: Footfall) -> Gait? {
  match [1, 2].count(ahead => slab.scene.doing_on_step(from.animal, from.step + ahead).is_run()) {
    0 => :walking
    2 => :running
    else => none
  }
}

fn lost_at(slab: Slab, animal: Size, place: Point) -> Footfall? {
  footfall = try slab.scene.mud.track_of(animal).first_where(it => it.pose.place == place)
  if slab.print_of(animal, footfall.step) is none { footfall } else { none }
}

// The left one of the two prints that the animal stood in.
fn drink(slab: Slab, animal: Size) -> Size? {
  steps = try slab.scene.steps_before(animal, [:drinking])
  stance = slab.scene.mud.track_of(animal)[steps - 2..steps].list()
  slab.print_of(animal, (try stance.first_where(footfall => footfall.side == :left)).step)
}

// The same animal has to have been first at every place where the two trod.
fn order(slab: Slab, a: Size, b: Size) -> Flag? {
  others = slab.scene.mud.track_of(b)
  var firsts = List<Flag>()
  for one in slab.scene.mud.track_of(a) {
    for other in others {
      if one.pose.place.distance_to(other.pose.place) > 1.0 { continue }
      firsts.push(if one.time < other.time { :a } else { :b })
    }
  }

  first = try firsts.first()
  if firsts.all(flag => flag == first) { first } else { none }
}

fn bolt(slab: Slab, animal: Size) -> Size? {
  slab.print_of(animal, (try slab.scene.steps_before(animal, [:fleeing, :chasing])) - 1)
}

fn speed(slab: Slab, print: Size) -> F64? {
  from = slab.footfall_of(print)
  to = try slab.scene.mud.track_of(from.animal).get(from.step + 2)
  from.pose.place.distance_to(to.pose.place) / (to.time - from.time)
}
