import test_tabs { BrowserTab, css, role, wait }
import ../pictures { color_in }
import ../rules/dig { Dig }
import ../rules/plane { Point }
import ../rules/taggings { everyone, hunter, the_pair }
import ../visitor {
  bar_of, clock_of, hips_of, open_shelf, press_at, set_start, starts_of, swipe, text_of, timing_of,
  watch_paused, watch_timed,
}

with test_tabs

// Whether the red ghost is in the picture, at the place where its animal drank.
fn shows_red_at_water(tab: BrowserTab) -> Bool {
  hips = hips_of(0, 60.0)
  expect hips.place.x.is_near(11.0, 1.0)
  lit = color_in(tab, "Your ghosts", hips.place, hips.place)
  lit.r > 120 and lit.r > lit.b
}

test "an old notebook opens on Borrowed, and under Mine its ghosts set off at 0:00" {
  set_time_limit(120s)
  tab = watch_paused(the_pair())
  expect timing_of(tab) == "Borrowed" and tab.attribute("Time", "min") == "49"
  tab.click("Mine")
  expect text_of(tab, "#clock") == "0:00" and not shows_red_at_water(tab)
  expect tab.attribute("Time", "min") == "0" and tab.attribute("Time", "max") == "49"
  tab.type("Follow", "Red")
  tab.type("Time", "11")
  expect shows_red_at_water(tab)

  tab.click("Borrowed")
  expect text_of(tab, "#clock") == "0:49"
}

test "another tab's choice shows here, and leaves no borrowed time on the clock" {
  set_time_limit(120s)
  (tab, other) = (watch_paused(the_pair()), open_shelf())
  for button in ["Watch the afternoon", "Pause", "Mine"] { other.click(button) }
  wait(100ms)
  expect timing_of(tab) == "Mine" and text_of(tab, "#clock") == "0:00"
}

// How far along the timeline a pixel of the window is, going by the labels under it.
fn seconds_at(tab: BrowserTab, x: F64) -> F64 {
  ticks = tab.bounding_boxes(css(".axis span")).map(box => box.x + box.width / 2.0)
  180.0 * (x - ticks[0]) / (ticks[3] - ticks[0])
}

test "the rows are in the chalks' order, and each bar spans the time that its ghost is about" {
  set_time_limit(120s)
  slab = Dig(1).slab
  tab = watch_paused([(Tag.white, slab.prints_of(0)), (Tag.yellow, slab.prints_of(2))])
  expect starts_of(tab) == ""
  tab.click("Mine")
  expect starts_of(tab) == "Yellow 0:00 | White 0:00"
  set_start(tab, :white, 180)
  ends = tab.bounding_boxes(css(".bar")).flat_map(bar => [bar.x, bar.x + bar.width])
  expect ends.map(x => seconds_at(tab, x).round()) == [0.0, 24.0, 180.0, 228.0]
}

test "a move shows at once while paused, and takes the clock and the camera with it" {
  set_time_limit(120s)
  tab = watch_timed(the_pair())
  tab.resize(360, 800)
  tab.type("Follow", each("Red", "Automatic"))
  tab.type("Time", "40")
  expect not shows_red_at_water(tab)
  set_start(tab, :red, 29)
  expect shows_red_at_water(tab) and text_of(tab, "#clock") == "0:40"
  expect starts_of(tab) == "Red 0:29 | Yellow 0:00"

  for tag in [Tag.red, :yellow] { set_start(tab, tag, 100) }
  expect text_of(tab, "#clock") == "1:40" and tab.attribute("Time", "min") == "100"
}

test "the keys move a start by whole seconds, from 0:00 to 3:00" {
  set_time_limit(120s)
  tab = watch_timed(the_pair())
  tab.press_in("Red’s start", "left")
  for key in ["end", "right"] { tab.press_in("Yellow’s start", key) }
  expect starts_of(tab) == "Red 0:00 | Yellow 3:00"
  expect tab.is_disabled("Red a second earlier") and tab.is_disabled("Yellow a second later")
  tab.press_in("Yellow’s start", "left")
  tab.click("Yellow a second earlier")
  tab.click("Red a second later")
  expect starts_of(tab) == "Red 0:01 | Yellow 2:58"
}

test "a bar is dragged from wherever it's held, by mouse or finger, and stops at each end" {
  set_time_limit(120s)
  has_touch = each(false, true)
  tab = watch_timed(the_pair(), has_touch: has_touch)
  (bar, lanes) = (tab.bounding_box(bar_of(:yellow)), tab.bounding_box(css(".timeline")))
  (x, y) = (bar.x - lanes.x + 0.8 * bar.width, bar.y - lanes.y + bar.height / 2.0)
  second = 1.0 / seconds_at(tab, bar.x + 1.0)
  if has_touch {
    tab.finger_down(css(".timeline"), x, y)
  } else {
    tab.point_at(css(".timeline"), x, y)
    tab.pointer_down()
  }

  for (seconds, shown) in [(30.0, "0:30"), (190.0, "3:00"), (-10.0, "0:00"), (12.0, "0:12")] {
    to = x + seconds * second
    if has_touch {
      tab.finger_move(css(".timeline"), to, y)
    } else {
      tab.point_at(css(".timeline"), to, y)
    }

    expect starts_of(tab) == "Red 0:00 | Yellow {shown}"
  }

  if has_touch { tab.finger_up() } else { tab.pointer_up() }
  tab.press("right")
  expect starts_of(tab) == "Red 0:00 | Yellow 0:13"
}

test "a click or a tap on a line brings the start there, and a drag goes on from there" {
  set_time_limit(120s)
  has_touch = each(false, true)
  tab = watch_timed(the_pair(), has_touch: has_touch)
  bar = tab.bounding_box(bar_of(:yellow))
  second = Point(1.0 / seconds_at(tab, bar.x + 1.0), 0.0)
  zero = Point(bar.x, bar.y + bar.height / 2.0)

  // The second press is on the bar, and the third is past the end of the line.
  for (seconds, shown) in [(100.0, "1:40"), (110.0, "1:40"), (200.0, "1:40"), (20.0, "0:20")] {
    press_at(tab, zero + second * seconds, has_touch)
    expect starts_of(tab) == "Red 0:00 | Yellow {shown}"
    wait(1s)
  }

  swipe(tab, zero + second * 150.0, second * -30.0)
  tab.press("right")
  expect starts_of(tab) == "Red 0:00 | Yellow 2:01"
}

test "her reconstruction stays in the window, and clear of whichever start she's moving" {
  set_time_limit(120s)
  tab = watch_paused(everyone())
  for button in ["Mine", "Show the true scene", "Pause"] { tab.click(button) }
  for (width, height) in [(360, 640), (740, 360), (1140, 600)] {
    tab.resize(width, height)
    for tag in [Tag.white, :red] {
      tab.press_in("{tag.title}’s start", "right")
      picture = tab.bounding_box(role(:img, "Your ghosts"))
      slider = tab.bounding_box("{tag.title}’s start")
      expect picture.y >= 0.0 and picture.y + picture.height <= slider.y + 1.0
      expect slider.y + slider.height <= F64(height) + 1.0
      expect picture.height == tab.bounding_box(role(:img, "The true scene")).height
    }

    expect not tab.overflows_horizontally(css("html"))
  }
}

test "the borrowed starts are marked only once the true scene is shown, which moves nothing" {
  set_time_limit(120s)
  tab = watch_timed(the_pair())
  expect tab.count(css(".borrowed")) == 0
  expect ["0:49", "0:50", "1:21"].all(time => not tab.screen().contains(time))
  tab.click("Show the true scene")
  expect text_of(tab, ".borrowed") == "Borrowed start: 0:50 | Borrowed start: 1:21"
  expect tab.bounding_boxes(css(".borrowed")).map(box => seconds_at(tab, box.x).round())
    == [50.0, 81.0]
  expect starts_of(tab) == "Red 0:00 | Yellow 0:00"

  tab.type("Time", "80")
  expect text_of(tab, "#caption") == "The Spadebills meet."
  tab.click("Next event")
  expect text_of(tab, "#caption") == "A Sicklejaw creeps up on their trail."
  hips = hips_of(hunter, clock_of(tab))
  skin = color_in(tab, "The true scene", hips.place, hips.place)
  expect hips.place.x > 0.0 and 2 * skin.r > 3 * skin.g
}

test "a start outlasts Rub out, Undo, Borrowed and a reload, and belongs to its shelf" {
  set_time_limit(120s)
  tab = watch_timed(the_pair())
  set_start(tab, :yellow, 30)
  for button in ["Study the rock", "Yellow chalk", "Rub out yellow", "Watch the afternoon"] {
    tab.click(button)
  }

  expect starts_of(tab) == "Red 0:00"
  set_start(tab, :red, 5)
  for button in ["Study the rock", "Undo"] { tab.click(button) }
  expect tab.texts("Yellow chalk") == ["36"]
  for button in ["Watch the afternoon", "Pause", "Borrowed"] { tab.click(button) }
  wait(1s)
  tab.click("Mine")
  tab.reload()
  for each_tab in [tab, open_shelf()] {
    for button in ["Watch the afternoon", "Pause"] { each_tab.click(button) }
    expect starts_of(each_tab) == "Red 0:05 | Yellow 0:30"
  }

  for button in ["Next shelf", "Watch the afternoon"] { tab.click(button) }
  expect timing_of(tab) == "Borrowed"
}

test "two tabs keep each other's moves, and a move in one doesn't cost the other its Undo" {
  set_time_limit(120s)
  (tab, other) = (watch_timed(the_pair()), open_shelf())
  for button in ["Walking", "Rub out red", "Undo", "Yellow chalk", "Rub out yellow"] {
    other.click(button)
  }

  wait(100ms)
  set_start(tab, :red, 7)
  wait(100ms)
  for button in ["Undo", "Watch the afternoon", "Pause"] { other.click(button) }
  set_start(other, :yellow, 9)
  other.click("Red a second later")
  wait(100ms)
  expect [starts_of(tab), starts_of(other)].all(shown => shown == "Red 0:08 | Yellow 0:09")
  expect tab.value("Red’s start") == "8"
  tab.click("Study the rock")
  expect tab.texts("Red chalk") == ["36"] and not text_of(tab, ".pip").starts_with("1")
}
