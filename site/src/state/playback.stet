// The replay's clock, and where its camera is.
import ../rules/ghost { Ghost }
import ../rules/lead { Lead }
import ../rules/plane { Point }
import ../rules/show { Show }
import ../rules/story
import ../rules/walker { Walker }
import ./field
import ./notes

pub live borrowed_ghosts: List<Ghost> =
  notes.trails.filter_map(((tag, trail)) => ghost.raise(field.slab, trail, tag))

pub live ghosts = ghost.with_timing(@borrowed_ghosts, notes.timing)

// The true animals take no part until the visitor asks to see them.
pub live animals = List.filled_by(
  if notes.has_seen_truth { field.slab.scene.cast.size } else { 0 },
  index => Walker.from_scene(field.slab.scene, index),
)

pub live program = Show(@animals, @ghosts)

live captions = story.captions(field.slab.scene)
pub live caption = @captions.last_where(it => it.time <= @time)
pub live next_event = @captions.first_where(it => it.time > @time)?.time

pub var time = 0.0
pub var is_playing = false
pub var speed = 2

pub var followed = Lead.automatic
pub live leads = lead.choices(@ghosts, notes.has_seen_truth)

// The automatic camera glides, and would fall behind. So it's only used while the one that she has
// chosen isn't about.
var automatic_focus = Point(0.0, 0.0)
pub live focus = @followed.place(@ghosts, @animals, @caption, @time) else @automatic_focus

task drop_lost_lead {
  run while @followed != :automatic and not @leads.has(@followed)

  follow(:automatic)
}

// A clock that was left where "Borrowed" had put it would give away a true start.
task rewind_for_other_timing {
  restart on notes.timing.is_mine

  rewind()
}

// A move may leave the clock outside the replay, and the camera where nobody is any longer.
task keep_up_with_moves {
  restart on notes.timing.starts

  seek(@time)
}

task run {
  run while @is_playing

  var last_frame = await Window.next_frame()
  loop {
    now = await Window.next_frame()

    // A hidden tab gets no frames, so the gap is limited.
    advance(F64(@speed) * min(now - last_frame, 250.0) / 1000.0)
    last_frame = now
  }
}

fn advance(seconds: F64) {
  @time = @program.advance(@time, seconds)
  if @program.focus(@time) is some(aim) {
    @automatic_focus = @automatic_focus.toward(aim, min(1.0, 2.0 * seconds))
  }

  if @time >= @program.end() { @is_playing = false }
}

pub fn seek(to: F64) {
  @time = to.clamp(@program.start(), @program.end())
  if @program.focus(@time) is some(aim) { @automatic_focus = aim }
}

pub fn follow(chosen: Lead) { @followed = chosen }

pub fn go_to_next_event() {
  seek(@next_event else return)
  follow(:story)
}

// It begins where the first ghost does, since that's what she has come to see.
fn rewind() { seek(@ghosts.map(it => it.walker.start()).min() else 0.0) }

pub fn start_over() {
  rewind()
  @is_playing = not @program.walkers.is_empty()
}

pub fn pause() { @is_playing = false }

pub fn play_or_pause() {
  if @time >= @program.end() { start_over() } else { @is_playing = not @is_playing }
}

pub fn set_speed(times: Int) { @speed = times }

pub fn unveil() {
  notes.see_truth()
  start_over()
}
