fn is_at(point: Point, x: F64, y: F64) -> Bool { point.distance_to(Point(x, y)) < 0.001 }

test "the camera stops at the ends of the picture" {
  var camera = Camera {}
  camera.look_at(Point(-99.0, -99.0))
  expect is_at(camera.place_at(Point(0.0, 0.0)), -0.5, -0.7)
  camera.look_at(Point(99.0, 99.0))
  expect is_at(camera.place_at(camera.size), 56.5, 8.7)
}

test "what's held stays under the pointer through a drag and a pinch" {
  var camera = Camera { center: Point(20.0, 4.0) }
  camera.drag(Point(600.0, 235.0), Point(300.0, 200.0), 2.0)
  expect is_at(camera.pixel_of(Point(22.0, 4.0)), 300.0, 200.0)
  expect camera.scale().is_near(100.0, 0.001)
}
