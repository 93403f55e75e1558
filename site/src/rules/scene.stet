// Acts out one afternoon. The animals take turns in order of time, and react to one another.
import random { Rng }
import ./actor { Actor, Doing }
import ./animal { Animal }
import ./cast { Cue }
import ./mud { Mud }
import ./plane { Pose }

// A shy animal sees a hunter this far ahead, in meters, and hears a run this far off.
const sight = 23.0
const hearing = 9.5

// From `time` on, an animal is doing something new. It had taken `steps` steps by then.
pub data Beat { animal: Size, doing: Doing, time: F64, steps: Size }

pub data Scene { cast: List<Animal>, mud: Mud, beats: List<Beat> }

// `due` is when the actor next moves. It's none before its cue, and after it has gone.
type Turn { actor: Actor, cue: Cue?, due: F64? = none, is_landing: Bool = false }
type Stage { turns: List<Turn>, mud: Mud, beats: List<Beat>, rng: Rng }

pub fn Scene.new(seed: Int) -> Scene {
  turns = cast.choose(seed).map(role => Turn { actor: role.actor, cue: role.cue })
  var stage = Stage { turns, mud: Mud(), beats: [], rng: random.stream(seed, 1) }
  stage.give_cue(none)
  while stage.next_due() is some((time, animal)) {
    stage.mud.wait_until(time)
    stage.take_turn(animal)
  }

  Scene { cast: stage.turns.map(turn => turn.actor.animal), mud: stage.mud, beats: stage.beats }
}

pub fn Scene.doing_at(self, animal: Size, time: F64) -> Doing {
  @beats.last_where(beat => beat.animal == animal and beat.time <= time)?.doing else :gone
}

// What an animal was doing as it took one of its steps.
pub fn Scene.doing_on_step(self, animal: Size, step: Int) -> Doing {
  @beats.last_where(beat => beat.animal == animal and beat.steps <= step)?.doing else :gone
}

// How many steps an animal had taken when it first did one of these things.
pub fn Scene.steps_before(self, animal: Size, doings: [Doing]) -> Size? {
  @beats.first_where(beat => beat.animal == animal and doings.has(beat.doing))?.steps
}

// How long an animal stood still between two of its steps.
pub fn Scene.time_standing(self, animal: Size, from_step: Int, to_step: Int) -> F64 {
  own = @beats.filter(beat => beat.animal == animal)
  var total = 0.0
  for index, beat in own {
    if beat.doing is :drinking | :meeting and from_step < beat.steps <= to_step {
      total += own[index + 1].time - beat.time
    }
  }

  total
}

fn Stage.next_due(self) -> (F64, Size)? {
  var next: (F64, Size)? = none
  for animal, turn in @turns {
    due = turn.due else continue
    if next is some((soonest, _)) and soonest <= due { continue }
    next = (due, animal)
  }

  next
}

fn Stage.take_turn(edit self, animal: Size) {
  if @turns[animal].is_landing { @land_foot(animal) }
  @react(animal)

  edit turn = @turns[animal]
  was_doing = turn.actor.doing
  move = turn.actor.next_move()
  turn.is_landing = move is :step(_)
  turn.due = match move {
    :step(seconds) | :pause(seconds) => @mud.now + seconds
    :leave => none
  }

  doing = turn.actor.doing
  if doing != was_doing {
    @beats.push(Beat { animal, doing, time: @mud.now, steps: @mud.track_of(animal).size })
    @give_cue((animal, doing))
  }
}

fn Stage.react(edit self, animal: Size) {
  if @turns.any(other => is_startled(@turns[animal].actor, other.actor)) {
    @turns[animal].actor.bolt()
  } else if @turns.any(other => is_uneasy(@turns[animal].actor, other.actor)) {
    @turns[animal].actor.stop_standing()
  }
}

// A foot lands to its own side of the track, turned a little outward, and never quite the same way
// twice. A runner's feet fall nearer to one line.
fn Stage.land_foot(edit self, animal: Size) {
  actor = @turns[animal].actor
  outward = @mud.next_side(animal).sign()
  narrowing = if actor.doing.is_run() { 0.6 } else { 1.0 }
  straddle = actor.animal.species.straddle * narrowing + 0.1 * @rng.float()
  place = actor.pose.offset(0.0, outward * straddle * actor.animal.foot_length)
  @mud.press(animal, Pose { place, heading: actor.pose.heading + outward * 0.16 * @rng.float() })
}

fn Stage.give_cue(edit self, event: (Size, Doing)?) {
  for edit turn in @turns {
    cue = turn.cue else continue
    if cue.after == event { (turn.due, turn.cue) = (@mud.now + cue.delay, none) }
  }
}

fn is_startled(actor: Actor, other: Actor) -> Bool {
  is_alarming = other.doing is :stalking | :chasing | :fleeing
  actor.temper == :shy and is_alarming and actor.pose.place.distance_to(other.pose.place) < hearing
}

// A meeting breaks up when one animal sees the hunter, and the others follow it away.
fn is_uneasy(actor: Actor, other: Actor) -> Bool {
  seen = actor.pose.sees(other.pose.place)
  is_in_sight = seen.x > 0.0 and seen.length() < sight
  actor.doing == :meeting and is_in_sight and other.doing is :stalking | :retreating
}
