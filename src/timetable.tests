fn team(seed: Size) -> Set<Slot> { Set.of([Slot.team(seed)]) }

test "a slot can't feed a stage that starts before its first one ends" {
  var timetable = Timetable()
  expect timetable.book(Draw(2), team(0), [], 3) == 0
  expect timetable.book(Draw(2), team(0), [], 1) fails DoubleFeed { slot: :team(0), stage: 0 }
  expect timetable.book(Draw(2), team(0), [Need { stage: 0, rounds: 2 }], 1) fails DoubleFeed { .. }
  expect timetable.book(Draw(2), team(1), [Need { stage: 0, rounds: 2 }], 1) == 2
}

test "it can feed a stage that waits for the first, even through another" {
  var timetable = Timetable()
  _ = timetable.book(Draw(2), team(0), [], 3)
  expect timetable.book(Draw(2), team(1), [Need { stage: 0, rounds: 3 }], 2) == 3
  expect timetable.book(Draw(2), team(0), [Need { stage: 1, rounds: 1 }], 1) == 4
}

test "being later by chance isn't enough" {
  var timetable = Timetable()
  _ = timetable.book(Draw(2), team(0), [], 1)
  _ = timetable.book(Draw(2), team(1), [], 5)
  expect timetable.book(Draw(2), team(0), [Need { stage: 1, rounds: 5 }], 1) fails DoubleFeed { .. }
}
