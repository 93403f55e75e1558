// The shape of an animal from above, worked out from its posture.
import ../rules/animal { Animal, Species }
import ../rules/outline { rounded }
import ../rules/plane { Point }
import ../rules/walker { Posture }

// Half the body's width at stations from the snout to the tip of the tail. Both are in hip heights,
// and the hips are at 0.
fn profile(species: Species) -> List<(F64, F64)> {
  match species {
    :sicklejaw => [
      (1.3, 0.045), (1.12, 0.075), (0.94, 0.13), (0.8, 0.075), (0.62, 0.1), (0.38, 0.21),
      (-0.05, 0.2), (-0.42, 0.115), (-0.9, 0.06), (-1.35, 0.028), (-1.75, 0.004),
    ]
    :spadebill => [
      (1.22, 0.1), (1.12, 0.1), (1.06, 0.045), (0.92, 0.115), (0.8, 0.06), (0.6, 0.1), (0.35, 0.27),
      (-0.1, 0.27), (-0.45, 0.14), (-0.85, 0.075), (-1.2, 0.04), (-1.5, 0.006),
    ]
    :reedrunner => [
      (1.36, 0.004), (1.22, 0.04), (1.1, 0.08), (1.0, 0.03), (0.55, 0.045), (0.32, 0.18),
      (-0.1, 0.18), (-0.4, 0.06), (-0.95, 0.025), (-1.2, 0.06), (-1.45, 0.14), (-1.62, 0.01),
    ]
    :mudthumper => [
      (1.36, 0.03), (1.22, 0.065), (1.12, 0.035), (0.8, 0.05), (0.52, 0.09), (0.3, 0.3),
      (-0.12, 0.32), (-0.42, 0.15), (-0.75, 0.075), (-1.05, 0.035), (-1.35, 0.004),
    ]
  }
}

// `glance` turns the head to the right. `stoop` lowers it, from 0 to 1, so the neck looks shorter.
pub data Figure { animal: Animal, posture: Posture, glance: F64 = 0.0, stoop: F64 = 0.0 }

// A point of the body. The spine curves into a turn, and the tail swings with each step.
pub fn Figure.point(self, ahead: F64, right: F64) -> Point {
  swing = if ahead < 0.0 { 0.045 * @posture.sway } else { @glance - 0.015 * @posture.sway }
  curve = (0.33 * @posture.bend + swing) * ahead * ahead
  along = ahead - 0.22 * @stoop * max(ahead, 0.0).powi(2)
  @posture.hips.offset(along * @animal.hip_height(), (right + curve) * @animal.hip_height())
}

// The body's outline, or a narrower one down its back.
pub fn Figure.body(self, breadth: F64 = 1.0) -> List<Point> {
  stations = profile(@animal.species)
  right = stations.map(((ahead, width)) => @point(ahead, breadth * width))
  left = stations.map(((ahead, width)) => @point(ahead, -breadth * width))
  rounded(rounded(right + left.reversed()))
}

// How far ahead of the hips the eyes are, and how far to each side.
pub table eyes(species: Species) -> (F64, F64) {
  :sicklejaw  => (1.0, 0.08)
  :spadebill  => (0.95, 0.075)
  :reedrunner => (1.14, 0.048)
  :mudthumper => (1.24, 0.042)
}
