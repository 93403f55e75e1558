import ./camera { Camera }
import ./dig { Dig, last_number }
import ./lead { Lead }
import ./scene { Scene }
import ./shelf
import ./story
import ./taggings { faithful_ghosts }
import ./trail

test "the clock skips from one walker's exit to the next one's entrance, and stops at the end" {
  scene = Scene(1)
  (early, late) = (Walker.from_scene(scene, 3), Walker.from_scene(scene, 2))
  show = Show { walkers: [late, early] }
  expect show.start() == early.start() and show.advance(5.0, 1.0) == 6.0
  expect show.advance(early.end() - 0.5, 1.0) == late.start()
  expect show.advance(late.end() - 0.5, 1.0) == late.end()
  expect show.focus(5.0) == early.posture_at(5.0)?.hips.place
  expect show.focus(early.end() + 1.0) is none
}

test "whenever a ghost is on the shelf, a phone's picture has a ghost in it" {
  set_time_limit(120s)
  slab = Dig(each(1..=last_number)).slab
  animals = List.filled_by(slab.scene.cast.size, index => Walker.from_scene(slab.scene, index))
  tracks = List.filled_by(animals.size, index => slab.prints_of(index))
  var choices: List<List<List<Size>>> = [tracks, tracks.reversed()]
  for own in tracks { choices.extend([[own], [own[..10].list()]]) }
  for colors in choices {
    ghosts = colors.map(tagged => {
      raised = ghost.raise(slab, trail.follow(slab.prints, tagged) else panic("it's clear"), :red)
      raised else panic("it has steps")
    })

    show = Show(animals, ghosts)
    for second in 0..show.end().to_int_clamped() {
      places = ghosts.filter_map(it => it.walker.posture_at(F64(second))?.hips.place)
      if places.is_empty() { continue }
      var frame = Camera { size: Point(360.0, 320.0) }
      frame.look_at(show.focus(F64(second)) else panic("someone is about"))
      expect places.any(place => frame.shows(place))
    }
  }
}

// The places of those who are on the shelf.
fn on_shelf(walkers: [Walker], time: F64) -> List<Point> {
  walkers.filter_map(it => it.posture_at(time)?.hips.place).filter(place => shelf.holds(place))
}

// The pictures are a phone's, which shows the least of the shelf's length, and a wide screen's,
// which shows the least of its width.
fn is_in_every_picture(focus: Point?, place: Point) -> Bool {
  [Point(320.0, 400.0), Point(2560.0, 208.0)].all(size => {
    var frame = Camera { size }
    frame.look_at(focus else return false)
    frame.shows(place, margin: -0.5)
  })
}

// This goes by the caption's words.
fn is_named(scene: Scene, animal: Size, caption: Str) -> Bool {
  name = story.name_of(scene, animal)
  ["A {name} ", "The {name} ", "The {scene.cast[animal].species.title}s "].any(
    opening => caption.starts_with(opening)
  )
}

test "the story has an animal of its caption in the picture, whenever one is on the shelf" {
  set_time_limit(120s)
  slab = Dig(each(1..=last_number)).slab
  animals = List.filled_by(slab.scene.cast.size, index => Walker.from_scene(slab.scene, index))
  (ghosts, captions) = (faithful_ghosts(slab), story.captions(slab.scene))
  show = Show(animals, ghosts)
  moments = List.filled_by(4 * show.end().to_int_clamped(), quarter => F64(quarter) / 4.0)
  for time in moments + captions.map(it => it.time) {
    caption = captions.last_where(it => it.time <= time) else {
      expect on_shelf(animals, time).all(place => not shelf.holds(place, margin: 1.0))
      continue
    }

    named = List<Size>
      .filled_by(animals.size, index => index)
      .filter(index => is_named(slab.scene, index, caption.text))
    expect not named.is_empty()
    places = on_shelf(named.map(index => animals[index]), time)
    focus = Lead.story.place(ghosts, animals, caption, time)
    expect caption.animals.sorted() == named
    expect places.is_empty() or places.any(place => is_in_every_picture(focus, place))
  }
}

test "any ghost can be kept in the picture for as long as it's on the shelf" {
  set_time_limit(120s)
  ghosts = faithful_ghosts(Dig(each(1..=last_number)).slab)
  show = Show([], ghosts)
  for chosen in ghosts {
    for quarter in 0..4 * show.end().to_int_clamped() {
      time = F64(quarter) / 4.0
      focus = Lead.ghost(chosen.tag).place(ghosts, [], none, time)
      expect (focus is none) == (chosen.walker.posture_at(time) is none)
      expect on_shelf([chosen.walker], time).all(place => is_in_every_picture(focus, place))
    }
  }
}
