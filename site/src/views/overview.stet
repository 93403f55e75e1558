// A strip that shows the whole shelf, and moves the large picture along it.
import browser
import ../paint/overview { paint_overview, paint_overview_flag, paint_overview_mistakes }
import ../paint/pen { fresh, size_of }
import ../rules/camera { extent, top_left }
import ../state/asking
import ../state/field
import ../state/notes
import ../state/review
import ../state/viewport

pub view Overview() {
  var is_held = false

  task repaint {
    restart on viewport.frame, field.number, notes.marks, asking.flags, review.mistakes

    await next_draw()
    paint()
  }

  <canvas
    id="overview"
    role="img"
    aria-label="The whole shelf"
    on.pointerdown={
      @is_held = event.button == 0
      slide_to(event)
    }
    on.pointermove={if @is_held { slide_to(event) }}
    on.pointerup={@is_held = false}
    on.pointercancel={@is_held = false}
  ></canvas>
}

fn slide_to(event: PointerEvent) {
  viewport.slide_to(top_left.x + extent.x * event.x / event.width)
}

fn paint() {
  canvas = document.element("canvas#overview")
  pen = fresh(canvas, size_of(canvas)) else return
  paint_overview(pen, size_of(canvas), viewport.frame, field.prints, notes.marks)
  for (letter, place) in asking.flags { paint_overview_flag(pen, size_of(canvas), letter, place) }
  paint_overview_mistakes(pen, size_of(canvas), field.prints, review.mistakes)
}
