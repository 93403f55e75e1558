import test_tabs { wait }
import ../pictures { camera_on }
import ../rules/dig { Dig }
import ../rules/taggings { red_with_mistakes }
import ../visitor { ball_of, click_place, read_report, text_of }

with test_tabs

test "the rock ignores the pointer for 750 ms after Show me, wherever it's pressed" {
  set_time_limit(120s)
  (tab, prints) = (read_report(red_with_mistakes()), Dig(1).slab.prints)
  tab.click("Show me red’s mistakes")
  camera = camera_on(tab, prints[138].place())
  for (pause, tags, in_lens) in [(600ms, "35", "Sicklejaw"), (400ms, "36", "Spadebill")] {
    wait(pause)
    click_place(tab, camera, ball_of(prints[77]))
    expect tab.texts("Red chalk") == [tags] and text_of(tab, "#lens-note h2") == in_lens
  }
}

expect [0, 1, 2, 3].map(count => is_first_click(count)) == [true, true, false, false]
