// What the ages, the river and other feet do to each footfall.
import random { Rng }
import ./mud { Footfall }
import ./plane { Point }
import ./print { Foot, Print }
import ./scene { Scene }
import ./shelf

const pool_count = 5
const chance_of_loss = 0.07
const chance_of_hollow = 0.08

// A print can't be read if later ones cover more of it than this.
const most_cover = 0.5

// Where the river has scoured a pothole, which still holds water.
pub data Pool { center: Point, radius: F64 }

// Mud never takes quite the true length of a foot, and `stretch` is by how much.
pub type Fate = lost | hollow(stretch: F64) | clear(stretch: F64)

// There's a fate for each footfall.
pub data Wear { pools: List<Pool>, fates: List<Fate> }

pub fn Wear.new(scene: Scene, edit rng: Rng) -> Wear {
  pools = scour_pools(edit rng)

  // This works from the top layer down, since a print's fate depends on what's left above it.
  var fates = List<Fate>(), above = List<Print>()
  for footfall in reverse scene.mud.footfalls {
    // A running foot presses deeper, so its print is likelier to last.
    frailty = if scene.doing_on_step(footfall.animal, footfall.step).is_run() { 0.4 } else { 1.0 }
    var fate = weather(footfall.pose.place, frailty, pools, edit rng)
    if fate is :clear(stretch) and print_left_by(scene, footfall, fate) is some(print) {
      if above.sum(later => print.share_within(later)) > most_cover { fate = :hollow(stretch) }
    }

    fates.push(fate)
    if print_left_by(scene, footfall, fate) is some(print) { above.push(print) }
  }

  Wear { pools, fates: fates.reversed() }
}

pub fn print_left_by(scene: Scene, footfall: Footfall, fate: Fate) -> Print? {
  (animal, pose) = (scene.cast[footfall.animal], footfall.pose)
  foot = Foot { species: animal.species, side: footfall.side }
  match fate {
    :lost => none
    :hollow(stretch) => Print { pose, length: animal.foot_length * stretch, foot: none }
    :clear(stretch) => Print { pose, length: animal.foot_length * stretch, foot }
  }
}

// How far the pool's edge is from its center, along a heading. The current has drawn it out.
pub fn Pool.reach(self, heading: F64) -> F64 {
  lobes = 0.1 * (3.0 * heading + @center.x).sin() + 0.05 * (5.0 * heading + @center.y).sin()
  @radius * (1.0 + lobes) / (heading.cos() / 1.7).hypot(heading.sin())
}

// How far a point is outside the pool, which is negative for one inside it.
pub fn Pool.clearance(self, point: Point) -> F64 {
  @center.distance_to(point) - @reach(@center.heading_to(point))
}

fn scour_pools(edit rng: Rng) -> List<Pool> {
  var pools = List<Pool>()
  for index in 0..pool_count {
    x = shelf.length * (F64(index) + 0.2 + 0.6 * rng.float()) / F64(pool_count)
    y = 2.2 + 4.6 * rng.float()
    pools.push(Pool { center: Point(x, y), radius: 0.5 + 0.45 * rng.float() })
  }

  pools
}

fn weather(place: Point, frailty: F64, pools: [Pool], edit rng: Rng) -> Fate {
  is_near_pool = pools.any(pool => pool.clearance(place) < 0.6)
  is_in_pool = pools.any(pool => pool.clearance(place) < 0.3)
  if not shelf.holds(place, margin: 0.3) or is_in_pool or rng.chance(frailty * chance_of_loss) {
    return :lost
  }

  stretch = 0.98 + 0.04 * rng.float()
  if is_near_pool or rng.chance(frailty * chance_of_hollow) {
    :hollow(stretch)
  } else {
    :clear(stretch)
  }
}
