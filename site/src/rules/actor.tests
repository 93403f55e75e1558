// At these speeds, its steps are 1 m at a walk and 2.5 m at a run.
fn actor_with(take errands: List<Errand>) -> Actor {
  Actor {
    animal: Animal { species: :spadebill, foot_length: 0.5 },
    temper: :shy,
    walking_speed: 1.1074,
    running_speed: 5.115,
    pose: Pose { place: Point(0.0, 0.0), heading: 0.0 },
    errands,
  }
}

fn steps_of(take actor: Actor) -> List<Text> {
  var steps = List<Text>()
  loop {
    match actor.next_move() {
      :step(_) => steps.push("{actor.doing.name} {actor.pose.place.x.to_fixed(1)}")
      :pause(_) => continue
      :leave => return steps
    }
  }
}

test "an animal shortens its steps to stop on the spot, and draws its feet level" {
  steps = steps_of(actor_with([:stop_at(Point(2.4, 0.0))]))
  expect steps == ["wandering 0.8", "wandering 1.6", "wandering 2.4", "wandering 2.5"]
}

test "a startled animal stops standing, and gathers speed" {
  var actor = actor_with([:stand(:meeting, 60.0), :run_to(Point(8.0, 0.0))])
  expect actor.next_move() is :pause(_) and actor.doing == :meeting
  actor.bolt()
  expect actor.next_move() is :step(_)
  actor.bolt()
  expect steps_of(actor) == ["fleeing 4.7", "fleeing 7.2"]
}

test "an animal that faces the wrong way turns round before it runs" {
  steps = steps_of(actor_with([:run_to(Point(-30.0, 2.0))]))
  expect steps[..4].all(step => step.starts_with("turning"))
  expect steps[4..].all(step => step.starts_with("fleeing"))
}
