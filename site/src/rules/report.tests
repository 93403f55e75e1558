import random
import ./camera { Camera, most_zoom }
import ./dig { Dig, last_number }
import ./patches { snug_patch_in }
import ./plane { Point }
import ./taggings { faithful_ghosts, ghosts_of, tagged_rightly }

fn report_on(slab: Slab, marks: Marks) -> List<Line> {
  lines(slab, burial.find(slab.prints), marks, ghosts_of(slab, marks), true)
}

test "a print in the wrong color is one color's stray, and is missed by the other" {
  slab = Dig(1).slab
  var marks = tagged_rightly(slab, [0, 4])
  marks.toggle(190, :red)
  expect report_on(slab, marks) == [
    Line { tag: :red, animal: 0, found: 36, mistakes: Mistakes { strays: [190] } },
    Line { tag: :violet, animal: 4, found: 40, mistakes: Mistakes { missed: [190] } },
  ]

  expect lines(slab, burial.find(slab.prints), marks, ghosts_of(slab, marks), false).is_empty()
}

test "on every shelf, a line counts the prints that its ghost steps on, however they're muddled" {
  set_time_limit(120s)
  number = each(1..=last_number)
  slab = Dig(number).slab
  var rng = random.new(u64(number)), marks = Marks {}
  for print in 0..slab.prints.size {
    color = if rng.below(3) == 0 { rng.below(8) } else { slab.footfall_of(print).animal }
    if Tag.all.get(color) is some(tag) { marks.toggle(print, tag) }
  }

  (ghosts, report) = (ghosts_of(slab, marks), report_on(slab, marks))
  expect report.size == ghosts.size >= slab.scene.cast.size
  for at, line in report {
    trodden = ghosts[at].walker.treads.filter_map(tread => tread.print).sorted()
    own = slab.prints_of(ghosts[at].original)
    showing = own.filter(it => snug_patch_in(slab, it) is not none)
    expect (line.found, line.unburied_count())
      == (trodden.count(it => showing.has(it)), showing.size)
    expect line.mistakes.missed == showing.filter(it => not trodden.has(it))
    expect line.mistakes.strays == trodden.filter(it => not own.has(it))
    wrong = line.mistakes.missed + line.mistakes.strays
    expect line.mistakes.first_along(slab.prints)
      == wrong.sorted_by(it => slab.prints[it].place().x).first()
  }
}

test "on every shelf, each print that's missed has a patch that a phone can zoom in on and tap" {
  set_time_limit(120s)
  slab = Dig(each(1..=last_number)).slab
  report = lines(slab, burial.find(slab.prints), Marks {}, faithful_ghosts(slab), true)
  missed = report.flat_map(line => line.mistakes.missed)
  expect slab.prints.count(print => print.foot is not none) < missed.size
  for print in missed {
    patch = snug_patch_in(slab, print) else panic("print {print} has no patch")
    var camera = Camera { zoom: most_zoom, size: Point(360.0, 256.0) }
    camera.look_at(patch)
    pixel = Point(camera.pixel_of(patch).x.round(), camera.pixel_of(patch).y.round())
    expect pointed_at(slab.prints, camera.place_at(pixel), 0.1) == print

    // It's in the picture, and clear of the zoom buttons in the last corner.
    expect camera.shows(patch, margin: -0.02) and (pixel.x < 200.0 or pixel.y < 190.0)
  }
}
