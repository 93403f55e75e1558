import ./samples { clear, hollow, track }

const walk_then_run = [0.0, 1.0, 2.0, 3.0, 5.2, 7.8, 10.4]

test "a gait is read from a whole stride" {
  prints = track(walk_then_run)
  expect answer(prints, :gait(0))?.answer == :gait(:walking)
  expect answer(prints, :gait(4))?.answer == :gait(:running)
  expect answer(prints, :gait(5)) is none
}

test "a run is placed at the print that it pushed off from" {
  finding = answer(track(walk_then_run), :bolt(0)) else panic("it should be found")
  expect finding == Finding { answer: :print(3), evidence: [3, 4, 5] }
  expect finding.accepts(:print(5)) and not finding.accepts(:print(2))
}

test "a run can't be placed if any print round its start is worn" {
  var prints = track(walk_then_run)
  prints[each(2..=5)].foot = none
  expect answer(prints, :bolt(0)) is none
}

test "a missing foot is the opposite of both its neighbors" {
  place = Point(1.2, 4.2)
  prints = [clear(0.0, :left), clear(2.4, :left)]
  expect answer(prints, :lost_foot(0, place))?.answer == :side(:right)
  expect answer([prints[0], hollow(2.4, :left)], :lost_foot(0, place)) is none
}

test "feet side by side mean a drink only on the shoreline" {
  by_lake = track([9.0, 10.0, 10.07], lane: 1.7)
  expect answer(by_lake, :drink(0)) == Finding { answer: :print(2), evidence: [2, 1] }
  expect answer(track([9.0, 10.0, 10.07], lane: 5.0), :drink(0)) is none
  expect answer(track([9.0, 10.0, 11.0], lane: 1.7), :drink(0)) is none
}

test "who came first is known only from one print lying on another" {
  (grazer, hunter) = (clear(0.0, :left), clear(0.2, :left, species: :sicklejaw))
  expect answer([grazer, hunter], :order(0, 1))?.answer == :flag(:a)
  expect answer([hunter, grazer], :order(1, 0))?.answer == :flag(:b)
  expect answer([grazer, clear(0.6, :left, species: :sicklejaw)], :order(0, 1)) is none
  expect answer([grazer, hunter, clear(0.3, :left)], :order(0, 1)) is none
}

test "a race that's too close isn't called" {
  slow = track([0.0, 2.3, 4.6])
  expect answer(slow + track([0.0, 3.0, 6.0], species: :sicklejaw), :faster(0, 3))?.answer
    == :flag(:b)
  expect answer(slow + track([0.0, 2.4, 4.8], species: :sicklejaw), :faster(0, 3)) is none
}

test "animals are counted by shape and size, unless a print could belong to two" {
  prints = track([0.0, 1.0]) + [clear(2.0, :left, length: 0.42), hollow(3.0, :left)]
  expect answer(prints, :headcount)?.answer == :count(2)
  expect answer(prints + [clear(4.0, :left, length: 0.46)], :headcount) is none
}
