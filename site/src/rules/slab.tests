import random
import ./shelf

fn worn(seed: Int) -> Slab {
  scene = Scene(seed)
  var rng = random.new(seed)
  wear = Wear(scene, edit rng)
  Slab(scene, wear)
}

test "some prints are lost and some are hollows, but most stay clear" {
  slab = worn(each(1..=12))
  made = slab.scene.mud.footfalls.count(footfall => shelf.holds(footfall.pose.place, margin: 0.3))
  clear = slab.prints.count(print => print.foot is not none)
  expect made / 2 < clear < slab.prints.size < made
}

test "a print is on dry rock, and within 2% of its foot's length" {
  slab = worn(each(1..=12))
  for index, print in slab.prints {
    expect shelf.holds(print.place())
    expect slab.pools.all(pool => pool.clearance(print.place()) > 0.0)
    foot_length = slab.scene.cast[slab.footfall_of(index).animal].foot_length
    expect print.length.is_near(foot_length, 0.0201 * foot_length)
  }
}

test "at least half of a clear print shows" {
  prints = worn(each(1..=12)).prints
  for index, print in prints {
    expect print.foot is none or prints[index + 1..].all(later => print.share_within(later) <= 0.5)
  }
}
