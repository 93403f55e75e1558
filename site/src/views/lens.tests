import test_tabs { wait }
import ../pictures { color_in_lens }
import ../rules/dig { Dig }
import ../rules/taggings { hunter }
import ../visitor { ball_of, go_to, open_shelf, point_to, steps_in_a_row, text_of }

with test_tabs

test "the lens shows the print under the pointer, and names its foot" {
  tab = open_shelf()
  slab = Dig(1).slab
  for print in steps_in_a_row(slab, hunter, :stalking, 2) {
    point_to(tab, go_to(tab, print.place()), ball_of(print))
    step = slab.footfall_of(slab.prints.find(print) else panic("it's on the slab")).step
    side = if step % 2 == 0 { "left" } else { "right" }
    expect text_of(tab, "#lens-note > *")
      == "Sicklejaw | A {side} foot, {(print.length * 100.0).to_fixed(0)} cm long"
    wait(50ms)
    expect 80 < color_in_lens(tab).r < 145
  }
}

test "the lens doesn't give away who made a hollow" {
  tab = open_shelf()
  hollow =
    Dig(1).slab.prints.last_where(print => print.foot is none) else panic("there are hollows")
  point_to(tab, go_to(tab, hollow.place()), ball_of(hollow))
  expect text_of(tab, "#lens-note > *").starts_with("A worn hollow | Its toes are gone")
}
