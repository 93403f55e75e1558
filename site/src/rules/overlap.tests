import random
import ./camera { Camera }
import ./dig { Dig, last_number }
import ./lead { Lead }
import ./notebook { Marks }
import ./slab { Slab }
import ./taggings { faithful_ghosts, ghosts_of, mine, tagged_carelessly, tagged_rightly }

fn prints_in(overlaps: [Overlap]) -> List<(Size, Size)> { overlaps.map(it => it.prints()) }

test "the pair has four overlaps, which stop clashing as yellow comes later" {
  slab = Dig(1).slab
  found = find(slab.prints, ghosts_of(slab, tagged_rightly(slab, [0, 2])))
  expect prints_in(found) == [(173, 114), (177, 146), (184, 161), (202, 187)]
  for (start, count) in [(0, 4), (12, 4), (13, 3), (29, 1), (30, 0), (180, 0)] {
    expect clashes(found, mine([(:yellow, start)])).size == count
  }

  expect prints_in(clashes(found, mine([(:yellow, 29)]))) == [(202, 187)]
}

test "a timing can fit though it isn't the true one, and a color can be tied to no other" {
  slab = Dig(1).slab
  ghosts = faithful_ghosts(slab)
  found = find(slab.prints, ghosts)
  expect (found.size, clashes(found, mine([])).size) == (15, 9)
  expect untied(found, ghosts) == [:violet]
  expect clashes(found, mine([(:red, 27), (:yellow, 57), (:white, 52)])).is_empty()
  expect prints_in(clashes(found, mine([(:red, 27), (:yellow, 57), (:white, 51)]))) == [(229, 171)]
}

test "two steps at the very same moment clash" {
  upper = Footstep { tag: :blue, print: 1, after: 0.0 }
  tied = Overlap { upper, lower: Footstep { tag: :red, print: 0, after: 2.0 } }
  expect tied.clashes(mine([(:blue, 2)])) and not tied.clashes(mine([(:blue, 3)]))
}

// This goes by the tags, and by where each ghost's feet land.
fn watched_time(slab: Slab, marks: Marks, watched: [Ghost], print: Size) -> F64? {
  walker = try watched.first_where(it => it.tag == marks.tags.get(print))?.walker
  tread = walker.treads.first_where(it => it.pose == slab.prints[print].pose)
  some(tread?.time else panic("a ghost steps on every print of its color"))
}

test "the clashes are the overlaps where the upper ghost is seen to step no later than the lower" {
  set_time_limit(120s)
  number = each(1..=last_number)
  slab = Dig(number).slab
  var rng = random.new(number)
  for _ in 0..4 {
    marks = tagged_carelessly(slab, edit rng)
    var timing = mine([])
    for tag in Tag.all { timing.starts[tag] = rng.below(50) }
    watched = ghost.with_timing(ghosts_of(slab, marks), timing)
    var overlapping = List<(Size, Size)>(), clashing = List<(Size, Size)>()
    for upper, top in slab.prints {
      for lower, bottom in slab.prints[..upper] {
        if top.foot is none or bottom.foot is none or bottom.share_within(top) < 0.15 { continue }
        if marks.tags.get(upper) == marks.tags.get(lower) { continue }
        later = watched_time(slab, marks, watched, upper) else continue
        earlier = watched_time(slab, marks, watched, lower) else continue
        overlapping.push((upper, lower))
        if later <= earlier { clashing.push((upper, lower)) }
      }
    }

    found = find(slab.prints, ghosts_of(slab, marks))
    expect prints_in(found).sorted() == overlapping
    expect prints_in(clashes(found, timing)).sorted() == clashing
    meters = clashes(found, timing).map(it => slab.prints[it.upper.print].place().x)
    expect meters == meters.sorted()
  }
}

test "at an overlap's moment the upper ghost has a foot on it, in the picture, even on its last step" {
  set_time_limit(120s)
  slab = Dig(each(1..=last_number)).slab
  (borrowed, timing) = (faithful_ghosts(slab), mine([(:yellow, 7)]))
  watched = ghost.with_timing(borrowed, timing)
  for found in find(slab.prints, borrowed) {
    (time, place) = (found.moment(watched, timing), found.place(slab.prints))
    posture = watched[Int(found.upper.tag)].walker.posture_at(time) else panic("it's about")
    expect [posture.left, posture.right].any(foot => foot.place.distance_to(place) < 0.001)
    for size in [Point(320.0, 400.0), Point(2560.0, 208.0)] {
      var frame = Camera { size }
      frame.look_at(
        Lead.ghost(found.upper.tag).place(watched, [], none, time) else panic("it's about")
      )
      expect frame.shows(place, margin: -0.3)
    }
  }
}
