test "scores, shoot-outs and ties" {
  results =
    parse("# Saturday\n7: Red Kites 1-1 Lions, 4-3 on Penalties\nTie in Group A: Lions, Owls")
  expect results.scores[7] == ScoreLine {
    line: 2,
    readings: [Reading { left: "Red Kites", goals: Score { home: 1, away: 1 }, right: "Lions" }],
    penalties: Score { home: 4, away: 3 },
  }

  expect results.ties == [TieLine { line: 3, group: "Group A", order: ["Lions", "Owls"] }]
}

test "a name may look like a score" {
  readings = parse("1: Lions 11-12 2-0 Owls").scores[1].readings
  expect readings.map(reading => reading.left) == ["Lions", "Lions 11-12"]
}

test "lines that aren't results" {
  line = each(
    "a 1-0 b",
    "0: a 1-0 b",
    "x: a 1-0 b",
    "1:",
    "1: 1-0",
    "1: a 1-0",
    "1: a -1-0 b",
    "1: a 1-1 b, 4-3",
    "1: a 4294967296-0 b",
  )
  expect parse(line) fails source.Message { line: 1, .. }
}

test "a game has one result" {
  expect parse("1: a 1-0 b\n1: a 1-0 b") fails source.Message {
    line: 2,
    text: "game 1 already has a result, on line 1",
  }
}

test "a result after a comment is read when lines end with CR alone" {
  expect parse("# Saturday\r1: Lions 1-0 Owls\r").scores.has(1)
}
