import ./dig { Dig, last_number }

fn ghost_of(slab: Slab, tagged: [Size]) -> Ghost? {
  raise(slab, try trail.follow(slab.prints, tagged), :red)
}

test "a faithful ghost reaches each print within a few seconds of its animal" {
  set_time_limit(120s)
  slab = Dig(each(1..=last_number)).slab
  for animal in 0..slab.scene.cast.size {
    own = slab.prints_of(animal)
    ghost = ghost_of(slab, own) else panic("it has a trail")
    expect (ghost.original, ghost.found, ghost.strays) == (animal, own.size, 0)
    for truth in own.map(print => slab.footfall_of(print)) {
      tread =
        ghost.walker.treads.first_where(it => it.pose == truth.pose) else panic("it treads there")
      expect tread.time.is_near(truth.time, 4.0)
    }
  }
}

test "a stray print is counted, and takes the ghost out of its way" {
  slab = Dig(1).slab
  stray = slab.prints_of(3)[5]
  ghost = ghost_of(slab, slab.prints_of(2)[..10].list() + [stray]) else panic("it has a trail")
  expect (ghost.original, ghost.found, ghost.strays) == (2, 10, 1)
  expect ghost.walker.treads.any(tread => tread.pose == slab.prints[stray].pose)
  expect ghost_of(slab, [stray]) is none
}
