const hunter = Animal { species: :sicklejaw, foot_length: 0.5 }

test "speeds agree with Alexander's formula, worked by hand for a hip of 2 m" {
  expect hunter.speed_at(2.0).is_near(1.107, 0.001)
  expect hunter.speed_at(5.0).is_near(5.115, 0.001)
  expect hunter.stride_at(5.115).is_near(5.0, 0.001)
}

test "a stride is a run once it's over eight foot lengths" {
  expect hunter.gait_at(4.0) == :walking
  expect hunter.gait_at(4.01) == :running
}

test "a step on the spot takes as long as a slow walking one" {
  expect hunter.step_time(0.0).is_near(0.903, 0.001)
  expect hunter.step_time(2.5).is_near(0.489, 0.001)
}
