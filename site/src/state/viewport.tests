import json
import test_tabs { BrowserTab, css, wait }
import ../pictures { camera_on, is_in_picture, overview, rock }
import ../rules/camera { extent, top_left }
import ../rules/dig { Dig }
import ../rules/edition { storage_key }
import ../rules/notebooks { Notebooks }
import ../rules/overlap
import ../rules/print { Print }
import ../rules/taggings { everyone, faithful_ghosts, ghosts_of, mine, tagged_rightly }
import ../rules/wording
import ../visitor { ball_of, go_to, open_shelf, saved_work, store_tags, text_of, watch_paused }

with test_tabs

fn tap_slowly(tab: BrowserTab, button: Str) {
  tab.tap(button)
  wait(1s)
}

// Goes to the print by the strip, and taps it.
fn pick(tab: BrowserTab, print: Print) {
  strip = tab.bounding_box(overview)
  x = (strip.width * (print.place().x - top_left.x) / extent.x).round()
  tab.finger_down(overview, x, 10.0)
  tab.finger_up()
  wait(1s)
  camera = camera_on(tab, Point(top_left.x + extent.x * x / strip.width, 4.0))
  pixel = camera.pixel_of(ball_of(print))
  tab.finger_down(rock, pixel.x, pixel.y)
  tab.finger_up()
}

test "on a phone that's on its side, the prints that settle a pointed answer are in the picture" {
  set_time_limit(120s)
  (tab, prints) = (open_shelf("/?shelf=10", has_touch: true), Dig(10).slab.prints)
  tab.set_reduced_motion(each(true, false))
  tab.resize(667, 375)
  for button in ["Question 3", "Point to the place"] { tap_slowly(tab, button) }
  pick(tab, prints[58])
  tap_slowly(tab, "Answer with this print")
  expect text_of(tab, "#verdict").starts_with("Right.")
  expect is_in_picture(tab, prints[56]) and is_in_picture(tab, prints[58])
}

test "See it on the rock shows the clash, though the phone was turned during the replay" {
  set_time_limit(120s)
  (tab, slab) = (open_shelf(has_touch: true), Dig(1).slab)
  tab.set_reduced_motion(each(true, false))
  tab.set_frame_rate(5)
  tab.resize(844, 390)
  store_tags(tab, everyone())
  wait(1s)
  for button in ["Watch the afternoon", "Pause", "Mine"] { tab.tap(button) }
  tab.resize(390, 844)
  wait(1s)
  for button in ["7 m: white on green", "See it on the rock"] { tap_slowly(tab, button) }
  wait(1s)
  clash = overlap.find(slab.prints, ghosts_of(slab, tagged_rightly(slab, [3, 5])))
      .first_where(it => wording.clash(slab.prints, it) == "7 m: white on green")
    else panic("they overlap")
  expect [clash.upper, clash.lower].all(step => is_in_picture(tab, slab.prints[step.print]))
}

const phones = [(844, 390), (390, 844)]

fn turn(tab: BrowserTab, turns: Int) { tab.resize(phones[turns % 2].0, phones[turns % 2].1) }

// The first is always in the picture, and so are the rest if there's room on an upright phone.
fn expect_in_picture(tab: BrowserTab, prints: [Print], wanted: [Size]) {
  wait(2s)
  first = prints[wanted.first() else return]
  fits = wanted.all(it => (prints[it].place().x - first.place().x).abs() < 4.0)
  expect is_in_picture(tab, first)
  expect not fits or wanted.all(it => is_in_picture(tab, prints[it]))
}

test "whenever the phone is turned, each question's flags and ringed prints are in the picture" {
  set_time_limit(180s)
  (number, delay) = each((10, 0ms), (19, 300ms), (1, 1s))
  (tab, dig) = (open_shelf("/?shelf={number}"), Dig(number))
  tab.set_reduced_motion(delay == 0ms)
  tab.set_frame_rate(5)
  for is_answered in [false, true] {
    for index, puzzle in dig.puzzles {
      turn(tab, 0)
      wait(1s)
      tab.click("Question {index + 1}")
      wait(delay)
      turn(tab, 1)
      wanted = if is_answered { puzzle.finding.evidence } else { puzzle.question.flags() }
      expect_in_picture(tab, dig.slab.prints, wanted)
    }

    var all = Notebooks()
    for index, puzzle in dig.puzzles { all.record_guess(number, index, puzzle.finding.answer) }
    tab.store(:local, storage_key, json.encode(all))
  }
}

test "each clash is in the picture, whichever way the phone was turned during the replay" {
  set_time_limit(180s)
  (tab, slab, turns) = (watch_paused(everyone()), Dig(1).slab, each(0, 1))
  for button in ["Mine", "Study the rock"] { tap_slowly(tab, button) }
  ghosts = faithful_ghosts(slab)
  for index, clash in overlap.clashes(overlap.find(slab.prints, ghosts), mine([])) {
    turn(tab, turns)
    wait(1s)
    for button in ["Watch the afternoon", "Pause"] { tab.press_in(button, "enter") }
    turn(tab, turns + 1)
    tab.press_in(css(".clashes li:nth-child({index + 1}) button"), "enter")
    tab.press_in("See it on the rock", "enter")
    expect_in_picture(tab, slab.prints, [clash.upper.print, clash.lower.print])
  }
}

test "once she has moved the view herself, turning the phone doesn't take it back" {
  set_time_limit(120s)
  (tab, prints) = (open_shelf(), Dig(1).slab.prints)
  tab.click("Question 3")
  expect_in_picture(tab, prints, [56])
  match each("strip", "wheel") {
    "strip" => _ = go_to(tab, Point(50.0, 0.0))
    else => tab.scroll_by(rock, 2000.0, 0.0)
  }

  turn(tab, 1)
  wait(1s)
  expect not is_in_picture(tab, prints[56])
}

test "Go to flag B keeps that flag in the picture as the phone is turned, and moves nothing else" {
  set_time_limit(120s)
  (tab, prints) = (open_shelf(), Dig(1).slab.prints)
  tab.resize(390, 800)
  tab.click("Question 4")
  wait(1s)
  expect is_in_picture(tab, prints[226]) and not is_in_picture(tab, prints[159])
  tab.click("Go to flag B")
  for (width, height) in [(390, 800), (800, 390), (390, 800)] {
    tab.resize(width, height)
    wait(1s)
    expect is_in_picture(tab, prints[159])
    expect width == 800 or not is_in_picture(tab, prints[226])
  }

  expect text_of(tab, "#lens-note h2") == "Mudthumper" and saved_work(tab) is none
}
