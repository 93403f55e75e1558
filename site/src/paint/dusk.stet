// The shelf after dark, where the ghosts walk.
import browser
import ../rules/camera { Camera, extent, top_left }
import ../rules/ghost { Ghost }
import ../rules/notebook { Marks }
import ../rules/print { Foot, Print }
import ../rules/slab { Slab }
import ./beasts { paint_ghost }
import ./figure { Figure }
import ./pen { Pen, fill, polygon }
import ./prints { paint_prints }
import ./riverbed { Riverbed }

pub fn paint_dusk(pen: Pen, whole: Camera, ground: Riverbed, slab: Slab, marks: Marks) {
  ground.paint(pen, whole, slab.pools)
  paint_prints(pen, whole, slab.prints, marks)
  pen.global_composite_operation = :multiply
  pen.fill_style = "#3a5298"
  pen.fill_rect(top_left.x, top_left.y, extent.x, extent.y)
}

// A ghost's steps light up as it takes them, and fade over a few seconds.
pub fn paint_ghosts(pen: Pen, ghosts: [Ghost], time: F64) {
  for ghost in ghosts {
    animal = ghost.walker.animal
    for tread in ghost.walker.treads.filter(it => time - 8.0 < it.time <= time) {
      foot = Foot { species: animal.species, side: tread.side }
      pen.global_alpha = 1.0 - (time - tread.time) / 8.0
      fill(
        pen,
        polygon(Print { pose: tread.pose, length: animal.foot_length, foot }.edge()),
        ghost.tag.color,
      )
    }

    pen.global_alpha = 1.0
    posture = ghost.walker.posture_at(time) else continue
    paint_ghost(pen, Figure { animal, posture }, ghost.tag)
  }
}
