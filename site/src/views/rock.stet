// The large picture of the shelf, and the gestures on it.
import browser
import extra/gestures
import extra/zoomable/buttons { Buttons }
import ../paint/pen { Pen, fresh, on_shelf, size_of }
import ../paint/prints { paint_prints }
import ../paint/chalk { paint_trail }
import ../rules/camera { Camera, most_zoom }
import ../rules/notebook { Tape }
import ../paint/labels {
  evidence_pink, paint_cross, paint_distances, paint_flag, paint_pick, paint_ring, paint_tape,
}
import ../state/asking
import ../state/field
import ../state/hand
import ../state/notes
import ../state/pointer
import ../state/review
import ../state/sight
import ../state/viewport

pub view Rock() {
  task repaint {
    restart on viewport.frame,
      field.number,
      notes.marks,
      hand.swept,
      hand.inspected,
      hand.pick(),
      hand.tape_start,
      hand.last_tape,
      asking.flags,
      asking.evidence,
      review.mistakes

    await next_draw()
    paint()
  }

  <div class="rock" class.pointing={hand.is_pointing}>
    <canvas
      id="rock"
      role="application"
      tabindex="0"
      aria-label="The shelf of footprints"
      on.mount={ResizeObserver(_ => viewport.resize(size_of(element))).observe(element)}
      class.over-print={pointer.is_over_print}
      on.pointerdown={pointer.press(event)}
      on.pointermove={pointer.move(event)}
      on.pointerup={pointer.lift(event)}
      on.pointercancel={pointer.cancel(event)}
      on.wheel.prevent={turn_wheel(event)}
      on.keydown={press_key(event)}
    ></canvas>
    if notes.is_blank and not hand.is_pointing {
      <p class="welcome">
        "Low water has uncovered the footprints of one afternoon. Can you tell what happened?"
      </p>
    }
    <Buttons
      can_zoom_in={viewport.frame.zoom < most_zoom}
      can_zoom_out={viewport.frame.zoom > 1.0}
      on.zoom={viewport.zoom_by(value)}
    />
  </div>
}

fn paint() {
  canvas = sight.rock_canvas()
  pen = fresh(canvas, viewport.frame.size) else return
  var marks = copy notes.marks
  marks.sweep(hand.swept, hand.chalk)
  pixel = 1.0 / viewport.frame.scale()
  on_shelf(pen, viewport.frame, () => {
    field.ground.paint(pen, viewport.frame, field.slab.pools)
    for (tag, trail) in notes.trails { paint_trail(pen, trail, tag, pixel) }
    paint_prints(pen, viewport.frame, field.prints, marks, glowing: review.mistakes.missed)
    field.ground.paint_grain(pen, pixel)
  })

  paint_tools(pen, viewport.frame)
  paint_question(pen, viewport.frame)
  for place in review.crosses { paint_cross(pen, viewport.frame.pixel_of(place)) }
}

fn paint_question(pen: Pen, frame: Camera) {
  for print in asking.evidence {
    paint_ring(pen, frame, field.prints[print], color: evidence_pink)
  }

  if hand.pick() is some(print) { paint_pick(pen, frame, field.prints[print]) }
  for (letter, place) in asking.flags { paint_flag(pen, frame.pixel_of(place), letter) }
}

fn paint_tools(pen: Pen, frame: Camera) {
  paint_distances(pen, frame)
  for tape in notes.marks.tapes { paint_tape(pen, frame, field.prints, tape) }
  if hand.last_tape is some(tape) { paint_tape(pen, frame, field.prints, tape) }
  if hand.inspected is some(print) { paint_ring(pen, frame, field.prints[print]) }
  if hand.tape_start is some(from) {
    paint_ring(pen, frame, field.prints[from])
    if hand.inspected is some(to) and to != from {
      paint_tape(pen, frame, field.prints, Tape { from, to })
    }
  }
}

// Until it's zoomed in, the shelf only moves sideways, so any wheel moves it that way.
fn turn_wheel(event: PointerEvent) {
  var motion = gestures.wheel(event)
  if viewport.frame.zoom == 1.0 { (motion.dx, motion.dy) = (motion.dx + motion.dy, 0.0) }
  viewport.follow(motion)
}

fn press_key(event: KeyEvent) {
  if event.key == "Enter" and not event.repeat and hand.inspected is some(print) {
    if sight.can_see_part_of(print) { hand.touch(print) } else { viewport.jump_into_sight(print) }
  }

  motion = gestures.key(event, viewport.frame.size.x, viewport.frame.size.y) else return
  event.prevent_default()
  viewport.follow(motion)
}
