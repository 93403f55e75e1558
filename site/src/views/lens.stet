// A close look at the print that was last pointed at.
import browser
import ../paint/pen { fresh, on_shelf, size_of }
import ../paint/prints { paint_prints }
import ../rules/camera { Camera, extent }
import ../rules/wording
import ../state/field
import ../state/hand
import ../state/notes
import ../state/review

// The lens is this many meters wider than the print.
const surround = 0.3

pub view Lens() {
  task repaint {
    restart on hand.inspected, notes.marks, review.mistakes

    await next_draw()
    paint()
  }

  <section class="lens" aria-label="Hand lens">
    <canvas id="lens" role="img" aria-label="The print, enlarged"></canvas>
    <div id="lens-note" aria-live="polite">
      if hand.inspected is some(index) {
        (name, remark) = wording.description(field.prints[index])
        <h2>{name}</h2>
        <p class="muted">{remark}</p>
      } else {
        <h2>"Hand lens"</h2>
        <p class="muted">"Point at a print to look closely."</p>
      }
    </div>
  </section>
}

fn paint() {
  canvas = document.element("canvas#lens")
  pen = fresh(canvas, size_of(canvas)) else return
  index = hand.inspected else return
  print = field.prints[index]
  zoom = extent.y / (print.length + surround)
  close_up = Camera { center: print.place(), zoom, size: size_of(canvas) }
  on_shelf(pen, close_up, () => {
    field.ground.paint(pen, close_up, field.slab.pools)
    paint_prints(pen, close_up, field.prints, notes.marks, glowing: review.mistakes.missed)
    field.ground.paint_grain(pen, 1.0 / close_up.scale())
  })
}
