// Who comes to the lake, and what each of them means to do there. A grazer drinks and meets a
// friend, a hunter follows it, and others pass by before or afterward.
import math { pi }
import random { Rng }
import ./actor { Actor, Doing, Errand, Temper }
import ./animal { Animal, Species }
import ./plane { Point, Pose }
import ./shelf

// Animals come and go this far beyond the ends of the shelf.
const wings = 5.0
const near_end = -wings
const far_end = shelf.length + wings

// No two animals of a species are the same age, so their prints differ in size by a fifth or more.
table Age    | size: F64 {
  grown      | 1.0
  half_grown | 0.78
  young      | 0.6
}

// An animal sets off `delay` seconds after another begins doing something, or after the start.
pub data Cue { after: (Size, Doing)? = none, delay: F64 = 0.0 }
pub data Role { actor: Actor, cue: Cue }

// The plot is laid out from left to right, and then mirrored in half of the afternoons. `flank` is
// the side of the grazer's `lane` that its friend keeps to, as -1 or 1.
type Plot { rng: Rng, is_mirrored: Bool, lane: F64, flank: F64, drink_x: F64, meeting_x: F64 }

pub fn choose(seed: Int) -> List<Role> {
  var plot = Plot(seed)
  (grazer, hunter) = (0, 2)
  herd = if plot.rng.chance(0.7) { Species.spadebill } else { Species.reedrunner }
  stranger = if herd == :spadebill { Species.reedrunner } else { Species.spadebill }
  var passers: List<Species> = [:mudthumper, stranger]
  plot.rng.shuffle(edit passers)

  first_passer_gone = (3, Doing.gone)
  var roles: List<Role> = [
    Role { actor: plot.grazer(herd), cue: Cue { after: first_passer_gone } },
    Role { actor: plot.friend(herd), cue: Cue { after: first_passer_gone, delay: 9.0 } },
    Role { actor: plot.hunter(), cue: Cue { after: (grazer, :meeting) } },
    Role { actor: plot.passer(passers[0]), cue: Cue {} },
  ]
  if plot.rng.chance(0.65) {
    roles.push(Role { actor: plot.calf(herd), cue: Cue { after: first_passer_gone, delay: 4.0 } })
  }

  if plot.rng.chance(0.75) {
    roles.push(Role { actor: plot.passer(passers[1]), cue: Cue { after: (hunter, :gone) } })
  }

  roles
}

fn Plot.new(seed: Int) -> Plot {
  var rng = random.new(seed)
  is_mirrored = rng.chance(0.5)
  lane = 4.5 + 0.5 * rng.float()
  flank = if rng.chance(0.5) { -1.0 } else { 1.0 }
  drink_x = 8.5 + 5.0 * rng.float()
  meeting_x = 22.0 + 5.0 * rng.float()
  Plot { rng, is_mirrored, lane, flank, drink_x, meeting_x }
}

fn Plot.grazer(edit self, species: Species) -> Actor {
  var errands = @drink(@drink_x, 1.0)
  errands.push(:walk_to(Point(@meeting_x - 5.0, @lane)))
  errands.append(@meet_and_flee(Point(@meeting_x, @lane), @lane))
  @actor(species, :grown, :shy, near_end, errands)
}

fn Plot.calf(edit self, species: Species) -> Actor {
  lane = @lane - 1.9 * @flank
  var errands = @drink(@drink_x - 4.0, 1.0)
  errands.push(:walk_to(Point(@meeting_x - 7.0, lane)))
  errands.append(@meet_and_flee(Point(@meeting_x, lane), lane))
  @actor(species, :young, :shy, near_end, errands)
}

fn Plot.friend(edit self, species: Species) -> Actor {
  var errands = @wander(far_end, @meeting_x + 9.0)
  place = Point(@meeting_x + 4.8, @lane + 0.4 * @flank)
  errands.push(:walk_to(Point(@meeting_x + 8.5, @lane - 0.4 * @flank)))
  errands.append(@meet_and_flee(place, @lane + 2.1 * @flank))
  @actor(species, :half_grown, :shy, far_end, errands)
}

// Half of the hunters give up the chase while they're still on the shelf.
fn Plot.hunter(edit self) -> Actor {
  var errands: List<Errand> = [
    :walk_to(Point(7.0, @lane + 1.0)),
    :walk_to(Point(@meeting_x - 4.0, @lane)),
  ]
  if @rng.chance(0.5) {
    errands.push(:run_to(Point(@between(44.0, 50.0), @lane)))
    errands.push(:walk_to(Point(far_end, @between(2.5, 7.5))))
  } else {
    errands.push(:run_to(Point(far_end + wings, @lane)))
  }

  @actor(:sicklejaw, :grown, :fierce, near_end, errands)
}

fn Plot.passer(edit self, species: Species) -> Actor {
  (from, to) = if @rng.chance(0.5) { (near_end, far_end) } else { (far_end, near_end) }
  way = (to - from).sign()
  drink_x = @between(36.0, 48.0)
  var errands = if @rng.chance(0.6) {
    @wander(from, drink_x - 4.0 * way) + @drink(drink_x, way) + @wander(drink_x + 2.0 * way, to)
  } else {
    @wander(from, to)
  }

  errands.push(:walk_to(Point(to, @between(3.0, 7.0))))
  @actor(species, :grown, :calm, from, errands)
}

fn Plot.wander(edit self, from: F64, to: F64) -> List<Errand> {
  legs = ((to - from).abs() / 7.0).to_int_clamped(0, 20)
  var errands = List<Errand>()
  for leg in 1..legs {
    errands.push(:walk_to(Point(from + (to - from) * F64(leg) / F64(legs), @between(2.8, 7.2))))
  }

  errands
}

// `way` is 1 for an animal that's heading to the right, and -1 for one that's heading to the left.
fn Plot.drink(edit self, x: F64, way: F64) -> List<Errand> {
  shore = shelf.shore_at(@placed(Point(x, 0.0)).x)
  [
    :walk_to(Point(x - 1.2 * way, shore + 2.8)),
    :stop_at(Point(x, shore + 0.2)),
    :stand(:drinking, @between(5.0, 7.0)),
  ]
}

// The meeting would go on for a long time, if nothing broke it up.
fn Plot.meet_and_flee(edit self, place: Point, lane: F64) -> List<Errand> {
  exit = Point(far_end + wings, lane + @between(-0.5, 0.5))
  [:stop_at(place), :stand(:meeting, 60.0), :walk_to(exit), :run_to(exit)]
}

fn Plot.actor(
  edit self,
  species: Species,
  age: Age,
  temper: Temper,
  start_x: F64,
  take errands: List<Errand>,
) -> Actor {
  start_y = @between(3.5, 7.0)
  start = @placed(Point(start_x, start_y))
  Actor {
    animal: Animal { species, foot_length: species.foot_length * age.size * @between(0.99, 1.01) },
    temper,
    walking_speed: if temper == :shy { @between(1.3, 1.45) } else { @between(1.5, 1.7) },
    running_speed: if temper == :shy { @between(5.2, 7.2) } else { @between(4.7, 5.2) },
    pose: Pose { place: start, heading: if start.x < 0.0 { 0.0 } else { pi } },
    errands: errands.map(errand => @placed_errand(errand)),
  }
}

fn Plot.placed(self, point: Point) -> Point {
  if @is_mirrored { Point(shelf.length - point.x, point.y) } else { point }
}

fn Plot.placed_errand(self, errand: Errand) -> Errand {
  match errand {
    :walk_to(goal) => :walk_to(@placed(goal))
    :stop_at(goal) => :stop_at(@placed(goal))
    :run_to(goal) => :run_to(@placed(goal))
    :stand(_, _) => errand
  }
}

fn Plot.between(edit self, low: F64, high: F64) -> F64 { low + (high - low) * @rng.float() }
