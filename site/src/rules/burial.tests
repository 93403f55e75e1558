import ./dig { Dig, last_number }
import ./patches { snug_patch_in }
import ./samples { hollow }

test "a hollow is buried once less than 4 cm of it shows past a later print" {
  under = hollow(0.0, :left)
  tip = under.edge().map(corner => corner.x).max() else panic("it has corners")
  over = Print { ..under, length: 5.0 }
  reach = over.edge().map(corner => corner.x).max() else panic("it has corners")
  for (shown, buried) in [(0.0, 1), (0.038, 1), (0.042, 0), (0.2, 0)] {
    cover = Print { ..hollow(tip - shown - reach, :left), length: 5.0 }
    expect find([under, cover]).size == buried and find([cover, under]).is_empty()
  }
}

test "on every shelf, only hollows are buried, and just those that show no patch" {
  set_time_limit(120s)
  slab = Dig(each(1..=last_number)).slab
  buried = find(slab.prints)
  expect buried.all(print => slab.prints[print].foot is none)
  for print in 0..slab.prints.size {
    expect buried.has(print) == (snug_patch_in(slab, print) is none)
  }
}

expect find(Dig(1).slab.prints) == [98, 122, 201]
expect find([]).is_empty()
