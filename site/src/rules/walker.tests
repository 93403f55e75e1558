import ./plane { Point }

fn walker_with(times: [F64]) -> Walker {
  treads = List.filled_by(times.size, i => Tread {
    pose: Pose { place: Point(F64(i), 0.0), heading: 0.0 },
    side: if i % 2 == 0 { :left } else { :right },
    time: times[i],
  })

  Walker { animal: Animal { species: :spadebill, foot_length: 0.5 }, treads }
}

// How far along the left foot, the hips and the right foot are.
fn places_at(walker: Walker, time: F64) -> List<F64>? {
  posture = try walker.posture_at(time)
  [posture.left, posture.hips, posture.right].map(pose => pose.place.x.round_to(2))
}

test "one foot stays on its print while the other swings past it" {
  walker = walker_with([0.0, 1.0, 2.0, 3.0])
  expect places_at(walker, 1.0) == [0.0, 0.5, 1.0]
  expect places_at(walker, 1.5) == [1.0, 1.0, 1.0]
  expect places_at(walker, 2.0) == [2.0, 1.5, 1.0]
  expect places_at(walker, -0.1) is none and places_at(walker, 3.0) is none
}

test "a walker stands on both feet through a pause" {
  expect places_at(walker_with([0.0, 1.0, 9.0]), 7.0) == [0.0, 0.5, 1.0]
}
