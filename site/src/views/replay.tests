import json
import test_tabs { BrowserTab, TestColor, role, wait }
import ../rules/camera { Camera }
import ../rules/dig { Dig }
import ../rules/edition { storage_key }
import ../rules/notebook { Notebook }
import ../rules/plane { Point }
import ../rules/walker { Walker }
import ../visitor { hunter, open_shelf, text_of }

with test_tabs

// Opens the replay with these prints tagged in green.
fn watch(tagged: [Size]) -> BrowserTab {
  tab = open_shelf()
  tab.set_frame_rate(5)
  var book = Notebook {}
  book.marks.sweep(tagged, :green)
  tab.store(:local, storage_key, `{"by_shelf":[[1,` + json.encode(book) + "]]}")
  tab.click("Watch the afternoon")
  tab
}

// The color at a place, in a picture whose camera is on `focus`.
fn color_in(tab: BrowserTab, picture: Str, focus: Point, place: Point) -> TestColor {
  wait(400ms)
  box = tab.bounding_box(role(:img, picture))
  var frame = Camera { size: Point(box.width, box.height) }
  frame.look_at(focus)
  tab.color_at(role(:img, picture), frame.pixel_of(place).x, frame.pixel_of(place).y)
}

fn hunter_at(time: F64) -> Point {
  Walker.from_scene(Dig(1).slab.scene, hunter).posture_at(time)?.hips.place else panic("it's about")
}

test "with nothing tagged, there's nothing to play" {
  tab = watch([])
  expect tab.is_visible("No ghosts walk here yet") and tab.is_disabled("Play")
}

test "a faithful ghost is drawn in its color, where its animal really was" {
  tab = watch(Dig(1).slab.prints_of(hunter))
  place = hunter_at(88.0)
  tab.type("Time", "88")
  expect text_of(tab, "#clock") == "1:28"
  lit = color_in(tab, "Your ghosts", place, place)
  expect lit.g > 120 and lit.g > lit.r + 15
  tab.type("Time", "82")
  expect color_in(tab, "Your ghosts", hunter_at(82.0), place).g < 100
}

test "a ghost stays in the picture while the true herd is at the other end of the shelf" {
  slab = Dig(1).slab
  tagged = slab.prints_of(1)[..10].list()
  tab = watch(tagged)
  tab.click("Show the true scene")
  time = slab.footfall_of(tagged[6]).time.round()
  tab.type("Time", time.to_fixed(0))
  place = Walker.from_scene(slab.scene, 1).posture_at(time)?.hips.place else panic("it's about")
  lit = color_in(tab, "Your ghosts", place, place)
  expect lit.g > 120 and lit.g > lit.r + 15
}

test "Next event shows the animal that its caption tells of, though a ghost is far off" {
  set_time_limit(120s)
  slab = Dig(1).slab
  tab = watch(slab.prints_of(1))
  tab.resize(each(1140, 390), 800)
  tab.click("Show the true scene")
  tab.type("Time", "56")
  tab.click("Next event")
  expect text_of(tab, "#caption") == "The grown Spadebill stops to drink."

  // Its green is far from the mud's brown and the lake's blue.
  place = Walker.from_scene(slab.scene, 0).posture_at(59.0)?.hips.place else panic("it's about")
  skin = color_in(tab, "The true scene", place, place)
  expect place.x.is_near(11.0, 1.0) and skin.g > skin.r and skin.g > skin.b + 20
  expect tab.value("Follow") == "The story"
}

test "the clock runs at the chosen speed, stops at the end, and starts over" {
  tab = watch(Dig(1).slab.prints_of(hunter))
  tab.type("Time", "82.5")
  tab.click("1×")
  tab.click("Play")
  wait(3200ms)
  tab.click("Pause")
  wait(2s)
  expect text_of(tab, "#clock") == "1:25"

  tab.click("4×")
  tab.click("Play")
  wait(7s)
  tab.click("Play")
  expect text_of(tab, "#clock") < "1:25"
}

test "the true scene stays hidden until it's asked for, and then shows the animal and its deed" {
  tab = watch([])
  expect tab.count(role(:img, "The true scene")) == 0
  tab.click("Show the true scene")
  tab.type("Time", "93")
  tab.click("Next event")
  expect text_of(tab, "#caption") == "The Sicklejaw charges."

  // By now the hunter is alone, so the camera is on it. Its red is far from the mud's brown.
  tab.type("Time", "103")
  skin = color_in(tab, "The true scene", hunter_at(103.0), hunter_at(103.0))
  expect 2 * skin.r > 3 * skin.g
}

test "the report counts a ghost's own prints and its strays" {
  slab = Dig(1).slab
  own = slab.prints_of(hunter)
  tab = watch(own[..7].list() + slab.prints_of(0)[..2].list())
  expect not text_of(tab, ".report li").contains("Sicklejaw")
  tab.click("Show the true scene")
  expect text_of(tab, ".report li")
    == "Green is the Sicklejaw: 7 of its {own.size} prints, and 2 strays"
}
