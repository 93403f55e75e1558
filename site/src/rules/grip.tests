// A second is two pixels wide here.
fn pointer_at(x: F64, y: F64, id: Int = 1) -> Pointer {
  Pointer { id, at: Point(x, y), pixels_wide: 360.0, seconds_wide: 180.0 }
}

// It takes hold of 1:40, on a row that starts at 0:30.
const held = Hold { pointer: pointer_at(0.0, 0.0), second: 100.0, start: 30 }

// Each start that these deeds set.
fn moves(deeds: [Deed]) -> List<Start> {
  var grip = Grip.free, starts = List<Start>()
  for deed in deeds {
    (next, moved) = grip.after(deed)
    if moved is some(start) { starts.push(start) }
    grip = next
  }

  starts
}

test "a mouse moves a start as soon as it's pressed, and until it's let go" {
  (near, far) = (Deed.move(pointer_at(2.0, 50.0)), Deed.move(pointer_at(900.0, 0.0)))
  expect moves([:mouse_down(held), near, far, :lift, :click, near]) == [100, 101, 180]
}

test "a finger drags once it has gone over 8 pixels, and more sideways than up or down" {
  for (x, y) in [(8.0, 0.0), (-8.0, 0.0), (20.0, -20.0)] {
    expect moves([:finger_down(held), :move(pointer_at(x, y))]).is_empty()
  }

  (out, back) = (Deed.move(pointer_at(-10.0, 9.0)), Deed.move(pointer_at(2.0, 40.0)))
  expect moves([:finger_down(held), out, back, :lift, :click]) == [95, 101]
}

test "a finger that lifts has tapped only if a click follows" {
  expect moves([:finger_down(held), :lift]).is_empty()
  expect moves([:finger_down(held), :move(pointer_at(4.0, 0.0)), :lift, :click, :click]) == [102]
}

test "a finger that scrolls leaves the start where it was" {
  expect moves([:finger_down(held), :cancel, :click]).is_empty()
  expect moves([:finger_down(held), :move(pointer_at(10.0, 0.0)), :cancel]) == [105, 30]
}

test "only the pointer that took hold drags" {
  other = Deed.move(pointer_at(50.0, 0.0, id: 2))
  expect moves([:finger_down(held), other]).is_empty()
    and moves([:mouse_down(held), other]) == [100]
}
