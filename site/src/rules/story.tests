import ./dig { last_number }

test "the first shelf's story is told in order, and each part once" {
  expect captions(Scene(1)).map(caption => caption.text) == [
    "A Reedrunner wanders along the shore.",
    "A grown Spadebill wanders along the shore.",
    "A young Spadebill wanders along the shore.",
    "The grown Spadebill stops to drink.",
    "A half-grown Spadebill wanders along the shore.",
    "The young Spadebill stops to drink.",
    "The Spadebills meet.",
    "A Sicklejaw creeps up on their trail.",
    "The half-grown Spadebill sees the hunter, and turns round.",
    "The Spadebills move off.",
    "The Sicklejaw charges.",
    "The Spadebills flee.",
    "The Sicklejaw gives up the chase.",
    "A Mudthumper wanders along the shore.",
  ]
}

fn is_on_shelf(walker: Walker, time: F64) -> Bool {
  walker.posture_at(time) is some(posture) and shelf.holds(posture.hips.place)
}

test "each animal's first caption is its entrance, which comes just as it reaches the shelf" {
  scene = Scene(each(1..=last_number))
  told = captions(scene)
  for animal in 0..scene.cast.size {
    entrance = told.first_where(it => it.animals.has(animal)) else panic("it's told of")
    walker = Walker.from_scene(scene, animal)
    expect entrance.text.starts_with("A {name_of(scene, animal)} ")
    expect is_on_shelf(walker, entrance.time) and not is_on_shelf(walker, entrance.time - 1.0)

    // "Next event" would pass over a caption that shared its moment with another.
    expect told.count(it => it.time == entrance.time) == 1
  }
}
