// The large picture of the shelf, and the gestures on it.
import browser
import extra/gestures
import extra/zoomable/buttons { Buttons }
import ../paint/pen { fresh, size_of }
import ../paint/prints { paint_slab }
import ../rules/camera { most_zoom }
import ../state/field
import ../state/viewport

pub view Rock() {
  var pointers = gestures.Pointers.new()

  task repaint {
    restart on viewport.frame, field.number

    await next_draw()
    paint()
  }

  <div class="rock">
    <canvas
      id="rock"
      role="application"
      tabindex="0"
      aria-label="The shelf of footprints"
      on.mount={ResizeObserver(_ => viewport.resize(size_of(element))).observe(element)}
      on.pointerdown={if event.button == 0 { @pointers.press(event) }}
      on.pointermove={if @pointers.move(event) is some(motion) { viewport.follow(motion) }}
      on.pointerup={@pointers.lift(event)}
      on.pointercancel={@pointers.cancel(event)}
      on.wheel.prevent={turn_wheel(event)}
      on.keydown={press_key(event)}
    ></canvas>
    <Buttons
      can_zoom_in={viewport.frame.zoom < most_zoom}
      can_zoom_out={viewport.frame.zoom > 1.0}
      on.zoom={viewport.zoom_by(value)}
    />
  </div>
}

fn paint() {
  canvas = document.element("canvas#rock")
  pen = fresh(canvas, viewport.frame.size) else return
  paint_slab(pen, viewport.frame, field.ground, field.slab)
}

// Until it's zoomed in, the shelf only moves sideways, so any wheel moves it that way.
fn turn_wheel(event: PointerEvent) {
  var motion = gestures.wheel(event)
  if viewport.frame.zoom == 1.0 { (motion.dx, motion.dy) = (motion.dx + motion.dy, 0.0) }
  viewport.follow(motion)
}

fn press_key(event: KeyEvent) {
  motion = gestures.key(event, viewport.frame.size.x, viewport.frame.size.y) else return
  event.prevent_default()
  viewport.follow(motion)
}
