import ./scene { Scene }

test "the clock skips from one walker's exit to the next one's entrance, and stops at the end" {
  scene = Scene(1)
  (early, late) = (Walker.from_scene(scene, 3), Walker.from_scene(scene, 2))
  show = Show { walkers: [late, early] }
  expect show.start() == early.start() and show.advance(5.0, 1.0) == 6.0
  expect show.advance(early.end() - 0.5, 1.0) == late.start()
  expect show.advance(late.end() - 0.5, 1.0) == late.end()
  expect show.focus(5.0) == early.posture_at(5.0)?.hips.place
  expect show.focus(early.end() + 1.0) is none
}
