// The invented animals, and how their strides go with their speeds. They all walk on two legs.
import json { Json }

// `foot_length` is a full-grown animal's, in meters. `straddle` is how far each foot lands from the
// middle of the track, in foot lengths.
pub table Species | title: Str   | foot_length: F64 | straddle: F64 {
  sicklejaw       | "Sicklejaw"  | 0.48             | 0.36
  spadebill       | "Spadebill"  | 0.50             | 0.46
  reedrunner      | "Reedrunner" | 0.40             | 0.36
  mudthumper      | "Mudthumper" | 0.70             | 0.52
}

pub data Animal { species: Species, foot_length: F64 }

pub type Side = left | right
pub Side is Json

pub fn Side.other(self) -> Side {
  claim result != self

  if self == :left { :right } else { :left }
}

// -1 for the left and 1 for the right, to mirror an offset by.
pub fn Side.sign(self) -> F64 {
  if self == :left { -1.0 } else { 1.0 }
}

pub type Gait = walking | running
pub Gait is Json

// A stride runs from one print to the next of the same foot, and is a run if it's more than this
// many foot lengths. That's twice the height of the hip.
pub const running_stride = 8.0

pub fn Animal.hip_height(self) -> F64 { 4.0 * @foot_length }

pub fn Animal.gait_at(self, stride: F64) -> Gait {
  if stride > running_stride * @foot_length { :running } else { :walking }
}

// Meters a second, by the formula that R. McNeill Alexander gave for dinosaur tracks in 1976.
pub fn Animal.speed_at(self, stride: F64) -> F64 {
  0.25 * 9.81.sqrt() * stride.pow(1.67) * @hip_height().pow(-1.17)
}

pub fn Animal.stride_at(self, speed: F64) -> F64 { (speed / @speed_at(1.0)).pow(1.0 / 1.67) }

// The seconds that one step takes, which is half a stride. The formula would make a shuffle last
// for ever, so no step takes longer than one of a slow walk.
pub fn Animal.step_time(self, step: F64) -> F64 {
  paced = max(step, 2.0 * @foot_length)
  paced / @speed_at(2.0 * paced)
}
