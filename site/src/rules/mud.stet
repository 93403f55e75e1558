// The mud records every footfall of the afternoon. It keeps the clock and picks the foot itself, so
// that no scene, however it's written, can break the order of the feet or of the layers.
import ./animal { Side }
import ./plane { Pose }

// `animal` is a position in the cast, and `step` counts that animal's footfalls from 0.
pub data Footfall { animal: Size, step: Size, side: Side, pose: Pose, time: F64 }

pub type Mud { pub readonly footfalls: List<Footfall>, pub readonly now: F64 }
  // Each animal's steps are numbered in order, and none is skipped or repeated.
  claim every i, footfall in @footfalls {
    footfall.step == steps_taken(@footfalls[..i], footfall.animal)
  }
  // Left and right alternate.
  claim every footfall in @footfalls { (footfall.side == :left) == (footfall.step % 2 == 0) }
  // The footfalls are in order of time.
  claim every later in 0..@footfalls.size {
    every earlier in 0..later { @footfalls[earlier].time <= @footfalls[later].time }
  }
  claim @now >= 0.0 and every footfall in @footfalls { footfall.time <= @now }
  // A footfall that has been made never changes its animal, its foot or its layer.
  claim every method {
    @footfalls.size >= old @footfalls.size
      and every i, footfall in old @footfalls { identical(@footfalls[i], footfall) }
  }

fn steps_taken(footfalls: [Footfall], animal: Size) -> Size {
  footfalls.count(footfall => footfall.animal == animal)
}

pub fn Mud.new() -> Mud { Mud { footfalls: [], now: 0.0 } }

// Moves the clock on to `time`, in seconds. It never goes back.
pub fn Mud.wait_until(edit self, time: F64) {
  if time > @now { @now = time }
}

pub fn Mud.next_side(self, animal: Size) -> Side {
  if steps_taken(@footfalls, animal) % 2 == 0 { :left } else { :right }
}

// Puts down the animal's next foot.
pub fn Mud.press(edit self, animal: Size, pose: Pose) {
  claim @footfalls.size == old @footfalls.size + 1
  claim @footfalls.last() is some(last)
    and last.animal == animal
    and identical((last.pose, last.time), (pose, @now))

  step = steps_taken(@footfalls, animal)
  @footfalls.push(Footfall { animal, step, side: @next_side(animal), pose, time: @now })
}

pub fn Mud.track_of(self, animal: Size) -> List<Footfall> {
  @footfalls.filter(footfall => footfall.animal == animal)
}
