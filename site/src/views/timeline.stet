// Where the visitor times the afternoon herself.
import icons { Icon }
import ../rules/ghost { Ghost }
import ../rules/notebook { Start, Tag, latest_start }
import ../rules/plane { Point }
import ../rules/wording { clock_face }
import ../state/notes
import ../state/playback

// The seconds that the timeline spans. There's room for every bar wherever it starts, so the scale
// never changes under her hand, and it says nothing of a borrowed start until that's marked.
live span = playback.borrowed_ghosts
    .map(it => {
      longest = F64(latest_start) + it.walker.duration()
      if notes.has_seen_truth { max(longest, it.walker.start()) } else { longest }
    })
    .max()
  else F64(latest_start)

fn percent(seconds: F64) -> F64 { 100.0 * seconds / @span }

pub view TimingChoice() {
  <div class="timing-choice">
    <span aria-hidden="true">"Timing"</span>
    <div class="segmented" role="group" aria-label="Timing">
      <button aria-pressed={not notes.timing.is_mine} on.click={notes.choose_timing(false)}>
        "Borrowed"
      </button>
      <button aria-pressed={notes.timing.is_mine} on.click={notes.choose_timing(true)}>
        "Mine"
      </button>
    </div>
  </div>
}

pub view Timeline() {
  <section class="timeline" aria-label="When each ghost takes its first step">
    for borrowed in playback.borrowed_ghosts key borrowed.tag { <Row borrowed={borrowed}/> }
    <div class="axis" aria-hidden="true">
      for second in 0..=latest_start by 60 {
        <span style.left="{percent(F64(second))}%">{clock_face(F64(second))}</span>
      }
    </div>
    if notes.has_seen_truth {
      <p class="muted">
        "▼ marks a borrowed start. Rock has no clock, so you aren’t scored on it."
      </p>
    }
  </section>
}

view Row(borrowed: Ghost) {
  live tag = borrowed.tag
  live start = notes.timing.start_of(@tag)

  <div class="ghost-row" style.color={@tag.color}>
    <span class="start">"{@tag.title} "<b>{clock_face(F64(@start))}</b></span>
    <div class="lane">
      <Grip part={:line} tag={@tag} start={@start} duration={F64(latest_start)}/>
      <input
        type="range"
        id="start-{@tag.name}"
        aria-label="{@tag.title}’s start"
        aria-valuetext={clock_face(F64(@start))}
        style.width="calc({percent(F64(latest_start))}% + var(--thumb))"
        min="0"
        max={latest_start}
        value={@start}
        on.input={notes.set_start(@tag, value)}
      />
      <Grip part={:bar} tag={@tag} start={@start} duration={borrowed.walker.duration()}/>
      if notes.has_seen_truth {
        <span class="borrowed" style.left="{percent(borrowed.walker.start())}%">
          <span class="sr-only">"Borrowed start: "</span>
          {clock_face(borrowed.walker.start().round())}
        </span>
      }
      <i class="now" style.left="{percent(playback.time)}%"></i>
    </div>
    <Nudge tag={@tag} to={@start - 1} label="{@tag.title} a second earlier">
      <Icon name={icons.minus}/>
    </Nudge>
    <Nudge tag={@tag} to={@start + 1} label="{@tag.title} a second later">
      <Icon name={icons.plus}/>
    </Nudge>
  </div>
}

// A bar is dragged from wherever it's held, and a press on the line brings the start there.
type Part = line | bar

// Where a pointer took hold, the second that it took hold of, and the start that the row had then.
data Hold { id: Int, at: Point, second: F64, start: Start, is_dragging: Bool }

// A finger that has gone this many pixels sideways isn't scrolling the page.
const drag_slack = 8.0

// The browser's slider jumps to a finger that only means to scroll, so it takes just the keys.
view Grip(part: Part, tag: Tag, start: Start, duration: F64) {
  var hold: Hold? = none

  // Where the start goes, once it's clear that she means to move it.
  var aim: Start? = none

  fn press(event: PointerEvent) {
    if event.button != 0 { return }
    @hold = Hold {
      id: event.id,
      at: Point(event.client_x, event.client_y),
      second: if part == :bar { F64(start) } else { event.x * duration / event.width },
      start,
      is_dragging: not (event.touch or event.pen),
    }

    drag(event)
  }

  fn drag(event: PointerEvent) {
    edit held = @hold else return
    if event.id != held.id { return }
    way = Point(event.client_x, event.client_y) - held.at
    @aim = (held.second + way.x * duration / event.width).round().to_int_clamped(0, latest_start)
    if way.x.abs() > max(drag_slack, way.y.abs()) { held.is_dragging = true }
    if held.is_dragging { move_to(@aim.take()) }
  }

  fn move_to(second: Start?) {
    if second is some(moved) and moved != start { notes.set_start(tag, moved) }
  }

  <div
    class={part.name}
    role="presentation"
    style.left="{if part == :bar { percent(F64(start)) } else { 0.0 }}%"
    style.width="{percent(duration)}%"
    on.pointerdown={press(event)}
    on.pointermove={drag(event)}
    on.pointerup={if @hold.take() is not none { Window.focus("start-{tag.name}") }}
    // A touch that only stops the page from coasting makes no click.
    on.click={move_to(@aim.take())}
    // The finger was scrolling the page, even if it set off sideways.
    on.pointercancel={
      @aim = none
      if @hold.take() is some(held) and held.is_dragging { move_to(held.start) }
    }
  ></div>
}

// On a phone, a second is narrower than a finger can place.
view Nudge(tag: Tag, to: Int, label: Str, children: view()) {
  <button
    class="ghost icon small"
    aria-label={label}
    disabled={Start.of(to) is none}
    on.click={if Start.of(to) is some(start) { notes.set_start(tag, start) }}
  >
    children()
  </button>
}
