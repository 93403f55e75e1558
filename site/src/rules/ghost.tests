import ./dig { Dig, last_number }
import ./tape

fn ghost_of(slab: Slab, tagged: [Size]) -> Ghost? {
  raise(slab, try trail.follow(slab.prints, tagged), :red)
}

fn trodden_by(ghost: Ghost) -> List<Size> {
  ghost.walker.treads.filter_map(tread => tread.print).sorted()
}

test "a faithful ghost reaches each print within a few seconds of its animal" {
  set_time_limit(120s)
  slab = Dig(each(1..=last_number)).slab
  for animal in 0..slab.scene.cast.size {
    own = slab.prints_of(animal)
    ghost = ghost_of(slab, own) else panic("it has a trail")
    expect (ghost.original, trodden_by(ghost)) == (animal, own)
    for truth in own.map(print => slab.footfall_of(print)) {
      tread =
        ghost.walker.treads.first_where(it => it.pose == truth.pose) else panic("it treads there")
      expect tread.time.is_near(truth.time, 4.0)
    }
  }
}

test "a ghost that's given the ends of a running stride goes at the speed that the tape reads" {
  set_time_limit(120s)
  slab = Dig(each(1..=last_number)).slab
  for first in 0..slab.prints.size {
    stride = tape.stride_from(slab.prints, first) else continue
    if stride.gait() == :walking { continue }
    walker = ghost_of(slab, [stride.first, stride.last])?.walker else panic("it has a trail")
    speed = 3.6 * stride.length / (walker.end() - walker.start())
    expect speed.is_near(stride.kilometers_an_hour(), 1.0)
  }
}

test "a stray print takes the ghost out of its way, and leaves it the same animal" {
  slab = Dig(1).slab
  stray = slab.prints_of(3)[5]
  tagged = slab.prints_of(2)[..10].list() + [stray]
  ghost = ghost_of(slab, tagged) else panic("it has a trail")
  expect (ghost.original, trodden_by(ghost)) == (2, tagged.sorted())
  expect ghost.walker.treads.any(tread => tread.pose == slab.prints[stray].pose)
  expect ghost_of(slab, [stray]) is none
}

test "her timing moves a ghost's start, and keeps its path, its pace and its pauses" (
  start: Start,
) {
  slab = Dig(1).slab
  red = ghost_of(slab, slab.prints_of(0)) else panic("it has a trail")
  borrowed = [red, Ghost { ..red, tag: :blue }]
  var timing = Timing {}
  timing.starts[:red] = start
  expect with_timing(borrowed, timing) == borrowed

  timing.is_mine = true
  mine = with_timing(borrowed, timing)
  expect mine.map(it => it.walker.start()) == [F64(start), 0.0]
  expect mine[0].walker.treads.size == red.walker.treads.size
  for step, tread in red.walker.treads {
    moved = mine[0].walker.treads[step]
    expect Tread { ..moved, time: tread.time } == tread
    expect (moved.time - F64(start)).is_near(tread.time - red.walker.start(), 1e-9)
  }
}
