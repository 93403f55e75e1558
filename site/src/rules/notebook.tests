test "a print has one tag at most, and a sweep leaves other tags alone" {
  var marks = Marks {}
  marks.toggle(4, :red)
  marks.toggle(4, :blue)
  marks.sweep([5, 4, 3], :red)
  expect marks.tagged(:red) == [3, 5] and marks.tagged(:blue) == [4]
  expect marks.within(5).tagged(:red) == [3]
}
