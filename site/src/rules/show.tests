import ./camera { Camera }
import ./dig { Dig, last_number }
import ./scene { Scene }
import ./trail

test "the clock skips from one walker's exit to the next one's entrance, and stops at the end" {
  scene = Scene(1)
  (early, late) = (Walker.from_scene(scene, 3), Walker.from_scene(scene, 2))
  show = Show { walkers: [late, early] }
  expect show.start() == early.start() and show.advance(5.0, 1.0) == 6.0
  expect show.advance(early.end() - 0.5, 1.0) == late.start()
  expect show.advance(late.end() - 0.5, 1.0) == late.end()
  expect show.focus(5.0) == early.posture_at(5.0)?.hips.place
  expect show.focus(early.end() + 1.0) is none
}

test "whenever a ghost is on the shelf, a phone's picture has a ghost in it" {
  set_time_limit(120s)
  slab = Dig(each(1..=last_number)).slab
  animals = List.filled_by(slab.scene.cast.size, index => Walker.from_scene(slab.scene, index))
  tracks = List.filled_by(animals.size, index => slab.prints_of(index))
  var choices: List<List<List<Size>>> = [tracks, tracks.reversed()]
  for own in tracks { choices.extend([[own], [own[..10].list()]]) }
  for colors in choices {
    ghosts = colors.map(tagged => {
      raised = ghost.raise(slab, trail.follow(slab.prints, tagged) else panic("it's clear"), :red)
      raised else panic("it has steps")
    })

    show = Show(animals, ghosts)
    for second in 0..show.end().to_int_clamped() {
      places = ghosts.filter_map(it => it.walker.posture_at(F64(second))?.hips.place)
      if places.is_empty() { continue }
      var frame = Camera { size: Point(360.0, 320.0) }
      frame.look_at(show.focus(F64(second)) else panic("someone is about"))
      expect places.any(place => frame.shows(place))
    }
  }
}
