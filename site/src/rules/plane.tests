expect Point(1.0, 1.0).distance_to(Point(4.0, 5.0)) == 5.0

test "a turn takes the short way round" {
  expect turn_between(3.0, -3.0).is_near(0.283, 0.001)
  expect turn_between(0.5, 0.2).is_near(-0.3, 0.001)
}

test "facing down the screen, the right hand is toward its left edge" {
  pose = Pose { place: Point(10.0, 2.0), heading: pi / 2.0 }
  expect pose.offset(3.0, 1.0).distance_to(Point(9.0, 5.0)) < 0.001
  expect pose.sees(Point(9.0, 5.0)).distance_to(Point(3.0, 1.0)) < 0.001
}
