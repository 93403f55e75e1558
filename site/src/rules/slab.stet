// The prints that survive from a scene, each tied to the footfall that made it.
import ./mud { Footfall }
import ./print { Print, topmost }
import ./plane { Point }
import ./scene { Scene }
import ./wear { Pool, Wear, print_left_by }

// `prints` go from the bottom layer up. `sources` has the position of each one's footfall.
pub type Slab {
  pub readonly scene: Scene,
  pub readonly pools: List<Pool>,
  pub readonly prints: List<Print>,
  sources: List<Size>,
}
  // Each print is the mark of one footfall.
  claim @sources.size == @prints.size
  claim every i, source in @sources { is_mark_of(@prints[i], @scene, source) }
  // No footfall leaves two prints, and the layers keep the footfalls' order.
  claim every upper in 0..@sources.size {
    every lower in 0..upper { @sources[lower] < @sources[upper] }
  }

// A print lies where its foot fell. If it shows a foot at all, it shows that foot of that animal.
spec fn is_mark_of(print: Print, scene: Scene, source: Size) -> Bool {
  footfall = scene.mud.footfalls.get(source) else return false
  animal = scene.cast.get(footfall.animal) else return false
  identical(print.pose, footfall.pose) and match print.foot {
    some(foot) => foot.side == footfall.side and foot.species == animal.species
    none => true
  }
}

pub fn Slab.new(take scene: Scene, wear: Wear) -> Slab {
  require wear.fates.size == scene.mud.footfalls.size
  claim result.prints.size == wear.fates.count(fate => fate is not :lost)

  var prints = List<Print>(), sources = List<Size>()
  for source, fate in wear.fates {
    print = print_left_by(scene, scene.mud.footfalls[source], fate) else continue
    prints.push(print)
    sources.push(source)
  }

  Slab { scene, pools: wear.pools, prints, sources }
}

// The truth about a print.
pub fn Slab.footfall_of(self, print: Size) -> Footfall { @scene.mud.footfalls[@sources[print]] }

pub fn Slab.prints_of(self, animal: Size) -> List<Size> {
  var found = List<Size>()
  for print in 0..@prints.size {
    if @footfall_of(print).animal == animal { found.push(print) }
  }

  found
}

// The print that one of an animal's steps left, if it survives.
pub fn Slab.print_of(self, animal: Size, step: Int) -> Size? {
  @sources.find_where(source => {
    footfall = @scene.mud.footfalls[source]
    footfall.animal == animal and footfall.step == step
  })
}

// Two clear prints of one animal show the same foot just when they're an even number of steps
// apart, however many of the prints between them are missing.
pub proof fn feet_alternate_across_gaps(slab: Slab, a: Size, b: Size) {
  require a < slab.prints.size and b < slab.prints.size
  require slab.footfall_of(a).animal == slab.footfall_of(b).animal
  claim if (slab.prints[a].foot, slab.prints[b].foot) is (some(first), some(second)) {
    (first.side == second.side) == ((slab.footfall_of(b).step - slab.footfall_of(a).step) % 2 == 0)
  }
}

// Wherever a print lies, the one that shows there was made no earlier.
pub proof fn later_prints_lie_on_top(slab: Slab, print: Size, point: Point) {
  require print < slab.prints.size and slab.prints[print].covers(point)
  claim topmost(slab.prints, point) is some(top)
    and slab.footfall_of(print).time <= slab.footfall_of(top).time
}
