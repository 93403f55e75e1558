// The large picture of the shelf, and the gestures on it.
import browser
import extra/gestures
import extra/zoomable/buttons { Buttons }
import ../paint/pen { fresh, on_shelf, size_of }
import ../paint/prints { paint_prints }
import ../paint/chalk { paint_trail }
import ../rules/camera { most_zoom }
import ../state/field
import ../state/hand
import ../state/notes
import ../state/pointer
import ../state/viewport

pub view Rock() {
  task repaint {
    restart on viewport.frame, field.number, notes.marks, hand.swept

    await next_draw()
    paint()
  }

  <div class="rock">
    <canvas
      id="rock"
      role="application"
      tabindex="0"
      aria-label="The shelf of footprints"
      on.mount={ResizeObserver(_ => viewport.resize(size_of(element))).observe(element)}
      class.over-print={pointer.is_over_print}
      on.pointerdown={pointer.press(event)}
      on.pointermove={pointer.move(event)}
      on.pointerup={pointer.lift(event)}
      on.pointercancel={pointer.cancel(event)}
      on.wheel.prevent={turn_wheel(event)}
      on.keydown={press_key(event)}
    ></canvas>
    <Buttons
      can_zoom_in={viewport.frame.zoom < most_zoom}
      can_zoom_out={viewport.frame.zoom > 1.0}
      on.zoom={viewport.zoom_by(value)}
    />
  </div>
}

fn paint() {
  canvas = document.element("canvas#rock")
  pen = fresh(canvas, viewport.frame.size) else return
  var marks = copy notes.marks
  marks.sweep(hand.swept, hand.chalk)
  pixel = 1.0 / viewport.frame.scale()
  on_shelf(pen, viewport.frame, () => {
    field.ground.paint(pen, field.slab.pools)
    for (tag, trail) in notes.trails { paint_trail(pen, trail, tag, pixel) }
    paint_prints(pen, viewport.frame, field.prints, marks)
    field.ground.paint_grain(pen, pixel)
  })
}

// Until it's zoomed in, the shelf only moves sideways, so any wheel moves it that way.
fn turn_wheel(event: PointerEvent) {
  var motion = gestures.wheel(event)
  if viewport.frame.zoom == 1.0 { (motion.dx, motion.dy) = (motion.dx + motion.dy, 0.0) }
  viewport.follow(motion)
}

fn press_key(event: KeyEvent) {
  motion = gestures.key(event, viewport.frame.size.x, viewport.frame.size.y) else return
  event.prevent_default()
  viewport.follow(motion)
}
