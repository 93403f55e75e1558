// One of the replay's pictures.
import browser
import ../paint/dusk { paint_dusk, paint_ghosts }
import ../paint/labels { evidence_pink, paint_ring }
import ../paint/lakeside { paint_afternoon, paint_lakeside }
import ../paint/pen { fresh, on_shelf, size_of }
import ../rules/camera { Camera, extent, top_left }
import ../rules/plane { Point }
import ../state/checking
import ../state/field
import ../state/notes
import ../state/playback

pub type Era = today | long_ago

pub view Stage(era: Era, label: Str) {
  var size: Point? = none
  var canvas: HTMLCanvasElement? = none

  // What doesn't move is painted once, for the whole length of the shelf.
  var scenery = document.create_element("canvas")

  task paint_scenery {
    restart on @size, notes.marks

    whole = Camera {
      center: top_left + extent / 2.0,
      size: extent * Camera { size: @size else return }.scale(),
    }

    pen = fresh(@scenery, whole.size) else return
    on_shelf(pen, whole, () => match era {
      :today => paint_dusk(pen, whole, field.ground, field.slab, notes.marks)
      :long_ago => paint_lakeside(pen, field.ground)
    })

    paint_frame()
  }

  task follow_clock {
    restart on playback.time, playback.focus, playback.ghosts, checking.marked

    paint_frame()
  }

  fn paint_frame() {
    var frame = Camera { size: @size else return }
    frame.look_at(playback.focus)
    pen = fresh(@canvas else return, frame.size) else return
    on_shelf(pen, frame, () => {
      pen.draw_image(@scenery, top_left.x, top_left.y, extent.x, extent.y)
      match era {
        :today => paint_ghosts(pen, playback.ghosts, playback.time)
        :long_ago => paint_afternoon(pen, frame, field.slab.scene, playback.animals, playback.time)
      }
    })

    if era == :today and checking.marked is some(clash) {
      paint_ring(pen, frame, field.prints[clash.upper.print], color: evidence_pink)
    }
  }

  <canvas
    role="img"
    aria-label={label}
    on.mount={
      @canvas = element
      ResizeObserver(_ => if element.client_width > 0 { @size = size_of(element) }).observe(element)
    }
  ></canvas>
}
