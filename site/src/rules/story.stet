// The true scene, in captions.
import ./actor { Doing }
import ./scene { Beat, Scene }
import ./shelf
import ./walker { Walker }

// `animals` are those that it tells of, by their positions in the cast.
pub data Caption { time: F64, text: Text, animals: List<Size> }

pub fn captions(scene: Scene) -> List<Caption> {
  var told = List<Caption>()
  for index, beat in scene.beats {
    before = scene.beats[..index].last_where(other => other.animal == beat.animal)
    text = describe(scene, beat, before?.doing else :gone) else continue
    if not told.any(caption => caption.text == text) {
      time = if before is none { arrival(scene, beat.animal) } else { beat.time }
      told.push(Caption { time, text, animals: told_of(scene, beat) })
    }
  }

  told.sorted_by(caption => caption.time)
}

// An animal sets off some way beyond the shelf's end. This is the step that brings it on.
fn arrival(scene: Scene, animal: Size) -> F64 {
  walker = Walker.from_scene(scene, animal)
  step = walker.treads.first_where(
    tread => walker.posture_at(tread.time) is some(posture) and shelf.holds(posture.hips.place)
  )
  step?.time else panic("every animal crosses the shelf")
}

// Such as "Sicklejaw", or "young Spadebill" where there are several of a species.
pub fn name_of(scene: Scene, index: Size) -> Text {
  animal = scene.cast[index]
  if scene.cast.count(other => other.species == animal.species) == 1 { return animal.species.title }
  growth = animal.foot_length / animal.species.foot_length
  age = if growth > 0.9 { "grown" } else if growth > 0.7 { "half-grown" } else { "young" }
  "{age} {animal.species.title}"
}

fn describe(scene: Scene, beat: Beat, was_doing: Doing) -> Text? {
  name = name_of(scene, beat.animal)
  herd = "{scene.cast[beat.animal].species.title}s"
  match (was_doing, beat.doing) {
    (:gone, :wandering) => "A {name} wanders along the shore."
    (:chasing, :wandering) => "The {name} gives up the chase."
    (_, :drinking) => "The {name} stops to drink."
    (_, :meeting) if has_company(scene, beat) => "The {herd} meet."
    (_, :stalking) => "A {name} creeps up on their trail."
    (_, :turning) => "The {name} sees the hunter, and turns round."
    (_, :retreating) => "The {herd} move off."
    (_, :chasing) => "The {name} charges."
    (_, :fleeing) => "The {herd} flee."
    else => none
  }
}

// What's told of a whole herd begins with the one that set it off.
fn told_of(scene: Scene, beat: Beat) -> List<Size> {
  var animals: List<Size> = [beat.animal]
  if beat.doing is :meeting | :retreating | :fleeing {
    for index, other in scene.cast {
      is_kin = other.species == scene.cast[beat.animal].species
      if is_kin and index != beat.animal { animals.push(index) }
    }
  }

  animals
}

fn has_company(scene: Scene, beat: Beat) -> Bool {
  scene.beats.any(
    other => other.animal != beat.animal and scene.doing_at(other.animal, beat.time) == :meeting
  )
}
