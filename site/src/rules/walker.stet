// Brings a list of footfalls to life. The true animals and the ghosts both move this way.
import math { pi }
import ./animal { Animal, Side }
import ./plane { Pose, turn_between }
import ./scene { Scene }

// No foot is in the air for more seconds than this. Before that, the animal was standing.
const longest_swing = 1.3

// `print` is the tagged one that a ghost's foot lands on, if there is one.
pub data Tread { pose: Pose, side: Side, time: F64, print: Size? = none }
pub data Walker { animal: Animal, treads: List<Tread> } where treads.size >= 2

// `bend` is how sharply the body is turning to the right, and `sway` swings from -1 to 1.
pub data Posture { hips: Pose, left: Pose, right: Pose, bend: F64, sway: F64 }

pub fn Walker.from_scene(scene: Scene, animal: Size) -> Walker {
  treads =
    scene.mud.track_of(animal).map(it => Tread { pose: it.pose, side: it.side, time: it.time })
  Walker { animal: scene.cast[animal], treads }
}

pub fn Walker.start(self) -> F64 { @treads[0].time }
pub fn Walker.end(self) -> F64 { @treads[@treads.size - 1].time }
pub fn Walker.duration(self) -> F64 { @end() - @start() }

// One foot is on its latest print, and the other is on its way to the next.
pub fn Walker.posture_at(self, time: F64) -> Posture? {
  at = try @treads.find_last_where(tread => tread.time <= time)
  (planted, next) = (@treads[at], try @treads.get(at + 1))
  swing = min(next.time - planted.time, longest_swing)
  progress = max(0.0, 1.0 - (next.time - time) / swing)

  lifted = @pose_of(at - 1).toward(next.pose, (1.0 - (pi * progress).cos()) / 2.0)
  (left, right) = if planted.side == :left {
    (planted.pose, lifted)
  } else {
    (lifted, planted.pose)
  }

  hips = @hips_on(at, progress)
  bend = turn_between(@hips_on(at - 1, progress).heading, hips.heading)
  Posture { hips, left, right, bend, sway: planted.side.sign() * (pi * progress).sin() }
}

// As each foot lands, the hips are midway between the two.
fn Walker.hips_on(self, step: Int, progress: F64) -> Pose {
  before = @pose_of(step - 1).toward(@pose_of(step), 0.5)
  before.toward(@pose_of(step).toward(@pose_of(step + 1), 0.5), progress)
}

fn Walker.pose_of(self, step: Int) -> Pose { @treads[max(step, 0)].pose }
