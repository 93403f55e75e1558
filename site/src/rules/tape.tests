import ./samples { clear, hollow, track }

test "a stride reads the same from either end" {
  (from, to) = each((0, 2), (2, 0))
  :stride(stride) = read_tape(track([0.0, 2.5, 5.0]), from, to) else panic("it should be a stride")
  expect stride.prints() == [0, 1, 2]
  expect stride.length == 5.0 and stride.foot_lengths() == 10.0 and stride.gait() == :running
  expect stride.kilometers_an_hour().is_near(18.4, 0.05)
}

test "the tape says why it doesn't span a stride" {
  prints = track([0.0, 1.0, 2.0, 3.0, 4.0]) + [hollow(6.0, :left), clear(8.0, :left, length: 0.3)]
  expect read_tape(prints, 0, 1) == :opposite_feet
  expect read_tape(prints, 0, 4) == :several_strides
  expect read_tape(prints, 4, 5) == :worn
  expect read_tape(prints, 4, 6) == :mismatched
}

test "two strides of a walk with prints missing aren't taken for a run" {
  survivor = each(clear(1.1, :right), clear(2.2, :left), clear(3.3, :right), hollow(2.2, :left))
  expect read_tape([clear(0.0, :left), survivor, clear(4.4, :left)], 0, 2) is not :stride(_)
}

test "a stride is found past another animal's prints, but not across a gap" {
  prints = track([0.0, 1.0, 2.0]) + track([0.5, 1.5], species: :sicklejaw) + [clear(4.0, :left)]
  expect stride_from(prints, 0)?.prints() == [0, 1, 2]
  expect stride_from(prints, 1) is none and stride_from(prints, 2) is none
}

test "prints from the way out and the way back don't make a stride" {
  var prints = track([0.0, 1.0, 2.0])
  prints[each(0..3)].pose.heading = 3.1
  expect read_tape(prints, 0, 2) == :gap
}

test "a span that no legs could make is several strides" {
  expect read_tape(track([0.0, 4.5, 9.0]), 0, 2) == :several_strides
}

test "a stride can be read beside the track that the animal came in by" {
  var inbound = clear(2.0, :left, lane: 5.0)
  inbound.pose.heading = 3.1
  expect read_tape(track([0.0, 2.5, 5.0]) + [inbound], 0, 2) is :stride(_)
}
