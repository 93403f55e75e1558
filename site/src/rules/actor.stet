// One animal on the move. It works through a list of errands, a step at a time.
import ./animal { Animal }
import ./plane { Point, Pose, turn_between }

// Turns are in radians a step.
const walking_turn = 0.4
const running_turn = 0.14
const wheeling_turn = 0.72

// These steps are in foot lengths.
const wheeling_step = 1.5
const closing_step = 0.15
const first_running_step = 4.4

pub type Doing =
  | wandering
  | stalking
  | drinking
  | meeting
  | turning
  | retreating
  | fleeing
  | chasing
  | gone

pub fn Doing.is_run(self) -> Bool { self is :fleeing | :chasing }

pub type Errand =
  | walk_to(Point)
  | stop_at(Point)
  | stand(doing: Doing, seconds: F64)
  | run_to(Point)

// A shy animal flees from a fierce one, and a calm one has the shore to itself.
pub type Temper = calm | shy | fierce

// Speeds are in meters a second. `pose` is on the middle of the track, level with the last foot.
pub data Actor {
  animal: Animal,
  temper: Temper,
  walking_speed: F64,
  running_speed: F64,
  pose: Pose,
  errands: List<Errand>,
  doing: Doing = :gone,
}

// What an actor spends the next moment on. A step's foot lands when its time is up.
pub type Move = step(seconds: F64) | pause(seconds: F64) | leave

pub fn Actor.next_move(edit self) -> Move {
  while @errands.first() is some(errand) {
    if @work_on(copy errand) is some(move) { return move }
    _ = @errands.remove(0)
  }

  @doing = :gone
  :leave
}

// Returns none if the errand is already done.
fn Actor.work_on(edit self, errand: Errand) -> Move? {
  match errand {
    :walk_to(goal) => @walk_to(goal)
    :stop_at(goal) => @stop_at(goal)
    :stand(doing, seconds) => @stand(doing, seconds)
    :run_to(goal) => @run_to(goal)
  }
}

fn Actor.walking_step(self) -> F64 { @animal.stride_at(@walking_speed) / 2.0 }

fn Actor.walk_to(edit self, goal: Point) -> Move? {
  if @pose.place.distance_to(goal) < @walking_step() { return none }
  @walk(goal, @walking_step())
}

// Evens out the steps so as to end on the goal, and then draws the other foot level.
fn Actor.stop_at(edit self, goal: Point) -> Move {
  distance = @pose.place.distance_to(goal)
  if distance > wheeling_step * @animal.foot_length {
    return @walk(goal, distance / (distance / @walking_step() - 0.2).ceil())
  }

  _ = @errands.remove(0)
  @step(closing_step * @animal.foot_length, 0.0)
}

// A long stand is taken in short pauses, so that the animal can be startled out of it.
fn Actor.stand(edit self, doing: Doing, seconds: F64) -> Move? {
  if seconds <= 0.0 { return none }
  pause = 0.2
  @doing = doing
  @errands[0] = :stand(doing, seconds - pause)
  :pause(pause)
}

fn Actor.run_to(edit self, goal: Point) -> Move? {
  full_step = @animal.stride_at(@running_speed) / 2.0
  if @pose.place.distance_to(goal) < full_step { return none }

  turn = @turn_toward(goal)
  if not @doing.is_run() and turn.abs() > walking_turn {
    @doing = :turning
    return @wheel(turn)
  }

  length = if @doing.is_run() { full_step } else { first_running_step * @animal.foot_length }
  @doing = if @temper == :fierce { :chasing } else { :fleeing }
  @step(length, turn.clamp(-running_turn, running_turn))
}

fn Actor.walk(edit self, goal: Point, length: F64) -> Move {
  @doing = @manner_of_walking()
  turn = @turn_toward(goal)
  if turn.abs() <= wheeling_turn {
    return @step(length, turn.clamp(-walking_turn, walking_turn))
  }

  if @doing == :retreating { @doing = :turning }
  @wheel(turn)
}

fn Actor.manner_of_walking(self) -> Doing {
  match (@temper, @errands.find_where(errand => errand is :run_to(_))) {
    (:fierce, some(_)) => :stalking
    (:shy, some(1)) => :retreating
    else => :wandering
  }
}

// A sharp turn takes short steps.
fn Actor.wheel(edit self, turn: F64) -> Move {
  @step(wheeling_step * @animal.foot_length, turn.clamp(-wheeling_turn, wheeling_turn))
}

fn Actor.turn_toward(self, goal: Point) -> F64 {
  turn_between(@pose.heading, @pose.place.heading_to(goal))
}

fn Actor.step(edit self, length: F64, turn: F64) -> Move {
  @pose.heading += turn
  @pose.place = @pose.offset(length, 0.0)
  :step(@animal.step_time(length))
}

// Drops whatever it was doing before its run. That changes nothing once it has begun to run.
pub fn Actor.bolt(edit self) {
  if @errands.find_where(errand => errand is :run_to(_)) is some(run) {
    @errands.remove_range(0, run)
  }
}

pub fn Actor.stop_standing(edit self) {
  if @errands.first() is some(:stand(_, _)) { _ = @errands.remove(0) }
}
