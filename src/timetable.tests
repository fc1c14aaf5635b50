fn team(seed: Size) -> Set<Slot> { Set.of([Slot.team(seed)]) }

test "a slot can't feed a stage that starts before its first one ends" {
  var timetable = Timetable()
  expect timetable.book(Draw(2), team(0), [], 3) == 0
  expect timetable.book(Draw(2), team(0), [], 1) fails DoubleFeed { slot: :team(0), stage: 0 }
  expect timetable.book(Draw(2), team(0), [Need { stage: 0, rounds: 2 }], 1) fails DoubleFeed { .. }
  expect timetable.book(Draw(2), team(1), [Need { stage: 0, rounds: 2 }], 1) == 2
}

test "it can feed a stage that waits for the first, even through another" {
  var timetable = Timetable()
  _ = timetable.book(Draw(2), team(0), [], 3)
  expect timetable.book(Draw(2), team(1), [Need { stage: 0, rounds: 3 }], 2) == 3
  expect timetable.book(Draw(2), team(0), [Need { stage: 1, rounds: 1 }], 1) == 4
}

test "being later by chance isn't enough" {
  var timetable = Timetable()
  _ = timetable.book(Draw(2), team(0), [], 1)
  _ = timetable.book(Draw(2), team(1), [], 5)
  expect timetable.book(Draw(2), team(0), [Need { stage: 1, rounds: 5 }], 1) fails DoubleFeed { .. }
}

test "a stage waits for all of another's games, even through one that has none" {
  var timetable = Timetable()
  _ = timetable.book(Draw(2), team(0), [], 3)
  _ = timetable.book(Draw(2), Set(), [Need { stage: 0, rounds: 3 }], 0)
  _ = timetable.book(Draw(2), team(1), [Need { stage: 1, rounds: 0 }], 1)
  expect timetable.bookings[2].never_beside == Set.of([0, 1])
}

test "a stage that needs one game waits for the others only if a slot feeds both stages" {
  var timetable = Timetable()
  seed: Size = each(0, 1)
  _ = timetable.book(Draw(2), team(0), [], 1)
  _ = timetable.book(Draw(2), team(seed), [Need { stage: 0, rounds: 1, is_for_one_game: true }], 1)
  expect timetable.bookings[1].never_beside.has(0) == (seed == 0)
}
