// A ghost walks one of the visitor's trails, at the pace that its steps give. Rock has no clock, so
// it borrows two things from the true scene: how long it stands still, and when it sets off, unless
// she has timed that herself.
import ./mud { Footfall }
import ./notebook { Start, Tag, Timing }
import ./slab { Slab }
import ./trail { Trail }
import ./walker { Tread, Walker }

// `original` is the animal that made most of the trail's prints.
pub data Ghost { tag: Tag, walker: Walker, original: Size }

// Returns none for a trail of one print, which goes nowhere.
pub fn raise(slab: Slab, trail: Trail, tag: Tag) -> Ghost? {
  if trail.steps.size < 2 { return none }
  truths = trail.steps.map(step => step.print.map(print => slab.footfall_of(print)))
  makers = truths.filter_map(truth => truth?.animal)
  original = try makers.max_by(animal => makers.count(maker => maker == animal))

  anchors = truths.map(truth => if truth?.animal == original { truth } else { none })
  walker = Walker { animal: trail.animal, treads: try timed(slab, trail, anchors) }
  Ghost { tag, walker, original }
}

// The ghosts that she watches.
pub fn with_timing(borrowed: [Ghost], timing: Timing) -> List<Ghost> {
  claim result.size == borrowed.size
  claim if not timing.is_mine { identical(result, borrowed.list()) }

  if not timing.is_mine { return borrowed.list() }
  borrowed.map(it => it.starting_at(timing.start_of(it.tag)))
}

fn Ghost.starting_at(self, start: Start) -> Ghost {
  treads = @walker.treads.map(tread => Tread {
    ..tread,
    time: (tread.time - @walker.start()) + F64(start),
  })

  Ghost { ..self, walker: Walker { ..@walker, treads } }
}

// `anchors` has the true footfall for each step that's on one of the original's prints.
fn timed(slab: Slab, trail: Trail, anchors: [Footfall?]) -> List<Tread>? {
  first = try anchors.find_where(anchor => anchor is not none)
  origin = try anchors[first]
  var treads = List<Tread>(), time = 0.0, true_step: Int = origin.step
  for index, step in trail.steps {
    if index > 0 { time += trail.animal.step_time(trail.step_length(index)) }
    if index > first {
      reached = max(true_step, anchors[index]?.step else (true_step + 1))
      time += slab.scene.time_standing(origin.animal, true_step, reached)
      true_step = reached
    }

    treads.push(Tread { pose: step.pose, side: step.side, time, print: step.print })
  }

  delay = max(0.0, origin.time - treads[first].time)
  treads.map(tread => Tread { ..tread, time: tread.time + delay })
}
