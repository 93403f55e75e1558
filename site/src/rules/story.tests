test "the first shelf's story is told in order, and each part once" {
  expect captions(Scene(1)).map(caption => caption.text) == [
    "A Reedrunner wanders along the shore.",
    "A grown Spadebill wanders along the shore.",
    "A young Spadebill wanders along the shore.",
    "A half-grown Spadebill wanders along the shore.",
    "The grown Spadebill stops to drink.",
    "The young Spadebill stops to drink.",
    "A Sicklejaw creeps up on their trail.",
    "The Spadebills meet.",
    "The half-grown Spadebill sees the hunter, and turns round.",
    "The Spadebills move off.",
    "The Sicklejaw charges.",
    "The Spadebills flee.",
    "The Sicklejaw gives up the chase.",
    "A Mudthumper wanders along the shore.",
  ]
}
