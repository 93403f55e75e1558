import ./samples { clear, hollow }

test "every foot is about as long as its print says" {
  print = clear(0.0, :left, species: each(Species.all))
  xs = print.edge().map(corner => corner.x)
  expect ((xs.max() else 0.0) - (xs.min() else 0.0)).is_near(0.5, 0.025)
  expect print.covers(print.pose.offset(-0.09, 0.0))
}

test "a left foot is the mirror image of a right one" {
  (left, right) = (clear(0.0, :left, lane: 0.0).edge(), clear(0.0, :right, lane: 0.0).edge())
  expect left == right.map(corner => Point(corner.x, -corner.y))
}

test "prints match by shape and size, and a hollow matches nothing" {
  print = clear(0.0, :left)
  expect print.matches(clear(9.0, :right, length: 0.47))
  expect not print.matches(clear(0.0, :left, length: 0.4))
  expect not print.matches(clear(0.0, :left, species: :sicklejaw))
  expect not print.matches(hollow(0.0, :left))
}

test "a small print can lie wholly within a large one" {
  (small, large) = (clear(0.0, :left, length: 0.2), clear(0.0, :left, length: 1.0))
  expect small.share_within(large) == 1.0
  expect large.share_within(small) < 0.1
  expect small.share_within(clear(0.3, :left, length: 0.2)) == 0.0
}

test "pointing picks the print on top, or else the nearest within reach" {
  prints = [clear(0.0, :left), clear(0.1, :left), clear(2.0, :left)]
  expect pointed_at(prints, Point(0.0, 3.8), 0.1) == 1
  expect pointed_at(prints, Point(-0.2, 3.8), 0.1) == 0
  expect pointed_at(prints, Point(2.3, 3.8), 0.1) == 2
  expect pointed_at(prints, Point(2.4, 3.8), 0.1) is none
}

test "the small side toe points inward, as the field guide says" {
  (side, inward) = each((Side.left, 0.125), (Side.right, -0.125))
  print = clear(0.0, side, species: :sicklejaw)
  expect print.covers(print.pose.offset(-0.14, inward))
  expect not print.covers(print.pose.offset(-0.14, -inward))
}
