import test_tabs { BrowserTab, wait }
import ../rules/dig { Dig }
import ../rules/walker { Walker }
import ../visitor { color_in, open_shelf, text_of, the_pair, timing_of, watch_paused }

with test_tabs

// Whether the red ghost is in the picture, at the place where its animal drank.
fn shows_red_at_water(tab: BrowserTab) -> Bool {
  hips = Walker.from_scene(Dig(1).slab.scene, 0).posture_at(60.0)?.hips else panic("it's about")
  expect hips.place.x.is_near(11.0, 1.0)
  lit = color_in(tab, "Your ghosts", hips.place, hips.place)
  lit.r > 120 and lit.r > lit.b
}

test "an old notebook opens on Borrowed, and under Mine its ghosts set off at 0:00" {
  set_time_limit(120s)
  tab = watch_paused(the_pair())
  expect timing_of(tab) == "Borrowed" and tab.attribute("Time", "min") == "49"
  tab.click("Mine")
  expect text_of(tab, "#clock") == "0:00" and not shows_red_at_water(tab)
  expect tab.attribute("Time", "min") == "0" and tab.attribute("Time", "max") == "49"
  tab.type("Follow", "Red")
  tab.type("Time", "11")
  expect shows_red_at_water(tab)

  tab.click("Borrowed")
  expect text_of(tab, "#clock") == "0:49"
}

test "another tab's choice shows here, and leaves no borrowed time on the clock" {
  set_time_limit(120s)
  (tab, other) = (watch_paused(the_pair()), open_shelf())
  for button in ["Watch the afternoon", "Pause", "Mine"] { other.click(button) }
  wait(100ms)
  expect timing_of(tab) == "Mine" and text_of(tab, "#clock") == "0:00"
}
