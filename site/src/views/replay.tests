import test_tabs { BrowserTab, css, role, wait }
import ../pictures { color_in }
import ../rules/dig { Dig }
import ../rules/ghost
import ../rules/notebook { Tag }
import ../rules/plane { Point }
import ../rules/taggings { hunter, red_and_blue }
import ../rules/trail
import ../visitor { clock_of, hips_of, saved_work, store_tags, text_of, watch }

with test_tabs

fn watch_green(tagged: [Size]) -> BrowserTab { watch([(Tag.green, tagged.list())]) }

test "with nothing tagged, there's nothing to play" {
  tab = watch_green([])
  expect tab.is_visible("No ghosts walk here yet") and tab.is_disabled("Play")
}

test "a faithful ghost is drawn in its color, where its animal really was" {
  tab = watch_green(Dig(1).slab.prints_of(hunter))
  place = hips_of(hunter, 88.0).place
  tab.type("Time", "88")
  expect text_of(tab, "#clock") == "1:28"
  lit = color_in(tab, "Your ghosts", place, place)
  expect lit.g > 120 and lit.g > lit.r + 15
  tab.type("Time", "82")
  expect color_in(tab, "Your ghosts", hips_of(hunter, 82.0).place, place).g < 100
}

test "a ghost stays in the picture while the true herd is at the other end of the shelf" {
  slab = Dig(1).slab
  tagged = slab.prints_of(1)[..10].list()
  tab = watch_green(tagged)
  tab.click("Show the true scene")
  time = slab.footfall_of(tagged[6]).time.round()
  tab.type("Time", time.to_fixed(0))
  place = hips_of(1, time).place
  lit = color_in(tab, "Your ghosts", place, place)
  expect lit.g > 120 and lit.g > lit.r + 15
}

test "Next event shows the animal that its caption tells of, though a ghost is far off" {
  set_time_limit(120s)
  slab = Dig(1).slab
  tab = watch_green(slab.prints_of(1))
  tab.resize(each(1140, 390), 800)
  tab.click("Show the true scene")
  tab.type("Time", "56")
  tab.click("Next event")
  expect text_of(tab, "#caption") == "The grown Spadebill stops to drink."

  // The green between its stripes is far from the mud's brown and the lake's blue.
  hips = hips_of(0, 59.0)
  skin = color_in(tab, "The true scene", hips.place, hips.offset(0.16, 0.0))
  expect hips.place.x.is_near(11.0, 1.0) and skin.g > skin.r and skin.g > skin.b + 20
  expect tab.value("Follow") == "The story"
}

test "Next event shows an animal that's making its entrance" {
  set_time_limit(120s)
  slab = Dig(1).slab
  tab = watch_green(slab.prints_of(0))
  tab.resize(each(1140, 390), 800)
  tab.click("Show the true scene")
  tab.type("Time", "80")
  expect text_of(tab, "#caption") == "The Spadebills meet."
  tab.click("Next event")
  expect text_of(tab, "#caption") == "A Sicklejaw creeps up on their trail."

  place = hips_of(hunter, clock_of(tab)).place
  skin = color_in(tab, "The true scene", place, place)
  expect 0.0 < place.x < 2.0 and 2 * skin.r > 3 * skin.g
}

test "the clock runs at the chosen speed, stops at the end, and starts over" {
  tab = watch_green(Dig(1).slab.prints_of(hunter))
  tab.type("Time", "82.5")
  tab.click("1×")
  tab.click("Play")
  wait(3200ms)
  tab.click("Pause")
  wait(2s)
  expect text_of(tab, "#clock") == "1:25"

  tab.click("4×")
  tab.click("Play")
  wait(7s)
  tab.click("Play")
  expect text_of(tab, "#clock") < "1:25"
}

test "the true scene stays hidden until it's asked for, and then shows the animal and its deed" {
  tab = watch_green([])
  expect tab.count(role(:img, "The true scene")) == 0
  tab.click("Show the true scene")
  tab.type("Time", "93")
  tab.click("Next event")
  expect text_of(tab, "#caption") == "The Sicklejaw charges."

  // By now the hunter is alone, so the camera is on it. Its red is far from the mud's brown.
  tab.type("Time", "103")
  place = hips_of(hunter, 103.0).place
  skin = color_in(tab, "The true scene", place, place)
  expect 2 * skin.r > 3 * skin.g
}

test "the report counts a ghost's own prints and its strays" {
  slab = Dig(1).slab
  own = slab.prints_of(hunter)
  tab = watch_green(own[..7].list() + slab.prints_of(0)[..2].list())
  expect not text_of(tab, ".report li").contains("Sicklejaw")
  tab.click("Show the true scene")

  // One of its prints, 201, is buried.
  expect text_of(tab, ".report span")
    == "Green is the Sicklejaw: 7 of its {own.size - 1} prints, and 2 strays"
}

fn ghost_at(animal: Size, time: F64) -> Point {
  slab = Dig(1).slab
  tagged = trail.follow(slab.prints, slab.prints_of(animal)) else panic("it's clear")
  ghost.raise(slab, tagged, :red)?.walker.posture_at(time)?.hips.place else panic("it's about")
}

fn shows_red(tab: BrowserTab, time: F64) -> Bool {
  lit = color_in(tab, "Your ghosts", ghost_at(0, time), ghost_at(0, time))
  lit.r > 120 and lit.r > lit.b
}

fn shows_blue(tab: BrowserTab, time: F64) -> Bool {
  lit = color_in(tab, "Your ghosts", ghost_at(1, time), ghost_at(1, time))
  lit.b > 150 and lit.b > lit.r + 20
}

test "a choice of whom to follow takes effect while paused, and leaves the clock alone" {
  set_time_limit(120s)
  tab = watch(red_and_blue())
  tab.resize(each(1140, 360), 800)
  expect tab.texts(css("option")) == ["Automatic", "Red", "Blue"]
  expect ghost_at(0, 60.0).x.is_near(11.0, 1.0) and ghost_at(1, 60.0).x.is_near(54.0, 1.0)
  tab.type("Time", "60")
  expect tab.value("Follow") == "Automatic" and shows_red(tab, 60.0) and not shows_blue(tab, 60.0)
  tab.type("Follow", "Blue")
  expect shows_blue(tab, 60.0) and not shows_red(tab, 60.0)
  tab.type("Follow", "Automatic")
  expect shows_red(tab, 60.0) and text_of(tab, "#clock") == "1:00" and tab.is_visible("Play")

  tab.click("Show the true scene")
  expect tab.texts(css("option")) == ["Automatic", "Red", "Blue", "The story"]
  expect not tab.overflows_horizontally(css("html"))
}

test "a choice outlasts its ghost's absence, but not its rubbing out, even if that's undone" {
  set_time_limit(120s)
  tab = watch(red_and_blue())
  tab.type("Follow", "Blue")
  tab.type("Time", "50")
  expect shows_red(tab, 50.0) and tab.value("Follow") == "Blue"

  for button in ["Study the rock", "Blue chalk", "Rub out blue"] { tab.click(button) }
  is_undone = each(false, true)
  if is_undone { tab.click("Undo") }
  tab.click("Watch the afternoon")
  expect tab.value("Follow") == "Automatic" and tab.texts(css("option")).has("Blue") == is_undone
}

test "a choice is made by keyboard, isn't saved, and goes with a ghost that another tab rubs out" {
  set_time_limit(120s)
  tab = watch(red_and_blue())
  saved = saved_work(tab)
  tab.type("Time", "60")
  for _ in 0..2 { tab.press_in("Follow", "down") }
  expect shows_blue(tab, 60.0) and saved_work(tab) == saved

  store_tags(tab, [(Tag.red, Dig(1).slab.prints_of(0))])
  expect shows_red(tab, 60.0) and tab.value("Follow") == "Automatic"

  tab.type("Follow", "Red")
  for button in ["Next shelf", "Previous shelf", "Watch the afternoon"] { tab.click(button) }
  expect tab.value("Follow") == "Automatic"
}

test "a phone's camera keeps up with a chosen ghost that sets off far away, or runs" {
  set_time_limit(120s)
  tab = watch(red_and_blue())
  tab.resize(360, 800)
  tab.type("Follow", "Blue")
  tab.type("Time", each("58", "96"))
  tab.click("Play")
  wait(1s)
  tab.click("Pause")
  expect shows_blue(tab, clock_of(tab))
}
