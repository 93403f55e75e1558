import ./plane { Point }

const anywhere = Pose { place: Point(0.0, 0.0), heading: 0.0 }

test "each animal's feet alternate, whoever else steps in between" {
  var mud = Mud()
  for animal in [0, 1, 1, 0, 1, 0] { mud.press(animal, anywhere) }
  expect mud.track_of(0).map(footfall => footfall.side) == [:left, :right, :left]
  expect mud.track_of(1).map(footfall => footfall.step) == [0, 1, 2]
}

test "the clock can't be put back" {
  var mud = Mud()
  for time in [2.0, 1.0, 3.0] {
    mud.wait_until(time)
    mud.press(0, anywhere)
  }

  expect mud.footfalls.map(footfall => footfall.time) == [2.0, 2.0, 3.0]
}
