import ./shelf

test "in every afternoon, animals wander, drink, meet and flee, and then they all leave" (
  seed: Int,
) {
  scene = Scene(seed)
  for doing in [Doing.wandering, :drinking, :stalking, :chasing] {
    expect scene.beats.any(beat => beat.doing == doing)
  }

  for animal in 0..2 {
    expect scene.beats.any(beat => beat.animal == animal and beat.doing == :fleeing)
  }

  expect scene.beats.any(
    beat => [0, 1].all(animal => scene.doing_at(animal, beat.time) == :meeting)
  )
  expect scene.beats.count(beat => beat.doing == :gone) == scene.cast.size
  expect scene.mud.now < 240.0
}

test "no track begins or ends on the shelf" (seed: Int) {
  scene = Scene(seed)
  for animal in 0..scene.cast.size {
    track = scene.mud.track_of(animal)
    expect [track[0], track[track.size - 1]].all(end => not shelf.holds(end.pose.place))
  }
}

test "a standing animal has its left foot on its left" (seed: Int) {
  scene = Scene(seed)
  for beat in scene.beats.filter(it => it.doing is :drinking | :meeting) {
    track = scene.mud.track_of(beat.animal)
    (foot, other) = (track[beat.steps - 1], track[beat.steps - 2])
    expect (other.pose.sees(foot.pose.place).y < 0.0) == (foot.side == :left)
  }
}

test "strides tell running from walking" (seed: Int) {
  scene = Scene(seed)
  for index, animal in scene.cast {
    track = scene.mud.track_of(index)
    for step in 2..track.size {
      is_run = [step - 1, step].all(half => scene.doing_on_step(index, half).is_run())
      stride = track[step - 2].pose.place.distance_to(track[step].pose.place)
      expect (animal.gait_at(stride) == :running) == is_run
    }
  }
}

test "two animals of one species differ in size by at least a fifth" (seed: Int) {
  animals = Scene(seed).cast
  for i, a in animals {
    for b in animals[..i].filter(other => other.species == a.species) {
      expect min(a.foot_length, b.foot_length) < 0.8 * max(a.foot_length, b.foot_length)
    }
  }
}
