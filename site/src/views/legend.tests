import test_tabs { BrowserTab, css, wait }
import ../pictures { color_of, is_cross, rock }
import ../rules/dig { Dig }
import ../rules/taggings { Colors, red_with_mistakes }
import ../visitor { read_report, saved_work, show_mistakes, text_of, watch_paused }

with test_tabs

const words =
  "Red’s mistakes. The grown Spadebill’s prints that you missed glow, and each stray has a cross."

fn is_hidden(tab: BrowserTab) -> Bool {
  text_of(tab, "#legend") == "" and not tab.is_visible("Hide mistakes")
}

test "Show me is offered once the true scene is shown, and only where there's a mistake" {
  set_time_limit(120s)
  slab = Dig(1).slab
  others: Colors = [
    (:blue, slab.prints_of(1)),
    (:green, slab.prints_of(3)[1..].list()),
    (:violet, slab.prints_of(4) + [slab.prints_of(5)[0]]),
  ]

  tab = watch_paused(red_with_mistakes() + others)
  expect tab.count(css(".report button")) == 0
  tab.click("Show the true scene")
  expect tab.texts(css(".report li")) == [
    "Red is the grown Spadebill: 34 of its 36 prints, and 1 stray Show me",
    "Blue is the half-grown Spadebill: 46 of its 46 prints",
    "Green is the Reedrunner: 49 of its 50 prints Show me",
    "Violet is the young Spadebill: 41 of its 41 prints, and 1 stray Show me",
  ]
}

test "Show me puts the mistake that's nearest the 0 m end on the screen, in any window" {
  set_time_limit(120s)
  (tab, stray) = (read_report(red_with_mistakes()), Dig(1).slab.prints[138])
  (width, height) = each((1140, 800), (360, 640), (740, 360))
  tab.resize(width, height)
  camera = show_mistakes(tab, :red, stray)
  expect is_cross(color_of(tab, camera, stray.place()))
  expect 0.0 < tab.bounding_box(rock).y + camera.pixel_of(stray.place()).y < F64(height)
  expect text_of(tab, "#legend") == words and tab.bounding_box(css("#legend")).y >= 0.0
  expect text_of(tab, "#lens-note h2") == "Sicklejaw"
  expect not tab.overflows_horizontally(css("html"))
}

test "the rock stays where it is as the line of words changes" {
  set_time_limit(120s)
  tab = read_report(red_with_mistakes())
  tab.resize(each(1140, 740, 360), 800)
  _ = show_mistakes(tab, :red, Dig(1).slab.prints[138])
  box = tab.bounding_box(rock)
  tab.click("Rub out red")
  expect text_of(tab, "#legend") == "Red has no ghost, so nothing is marked."
  expect tab.bounding_box(rock) == box
}

type Leaving = hide | reload | replay | other_shelf | browser_back

test "the line goes when she hides it or leaves, and nothing has been saved meanwhile" {
  set_time_limit(120s)
  tab = read_report(red_with_mistakes())
  saved = saved_work(tab)
  _ = show_mistakes(tab, :red, Dig(1).slab.prints[138])
  expect not is_hidden(tab)
  match each(Leaving.all) {
    :hide => tab.click("Hide mistakes")
    :reload => tab.reload()
    :replay => for button in ["Watch the afternoon", "Study the rock"] { tab.click(button) }
    :other_shelf => for button in ["Next shelf", "Previous shelf"] { tab.click(button) }
    :browser_back => {
      tab.click("Next shelf")
      wait(1s)
      tab.back()
    }
  }

  wait(1s)
  expect is_hidden(tab) and tab.texts("Red chalk") == ["35"]
  expect saved_work(tab) == saved
}
