import ./dig { Dig, last_number }
import ./patches { patch_in }

test "on every shelf, a cross is on a part of its print that shows, if there's room for one" {
  set_time_limit(120s)
  slab = Dig(each(1..=last_number)).slab
  for index, print in slab.prints {
    spot = cross_on(slab.prints, index)
    if patch_in(slab, [index], 0.02) is not none {
      expect topmost(slab.prints, spot) == index
    } else {
      expect print.covers(spot)
    }
  }
}
