test "a print has one tag at most, and a sweep leaves other tags alone" {
  var marks = Marks {}
  marks.toggle(4, :red)
  marks.toggle(4, :blue)
  marks.sweep([5, 4, 3], :red)
  expect marks.tagged(:red) == [3, 5] and marks.tagged(:blue) == [4]
  expect marks.within(5).tagged(:red) == [3]
}

test "measuring a stride again leaves one tape on it" {
  var marks = Marks {}
  for tape in [Tape { from: 1, to: 3 }, Tape { from: 3, to: 1 }] { marks.lay(tape) }
  expect marks.tapes == [Tape { from: 1, to: 3 }] and marks.within(3).tapes.is_empty()
}
