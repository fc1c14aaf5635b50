import ./draw { rank_of }

fn row(seed: Size, results: Str, scored: Int, conceded: Int) -> Row {
  (won, drawn, lost) = (results.count("W"), results.count("D"), results.count("L"))
  Row { entrant: :team(seed), won, drawn, lost, scored, conceded }
}

fn order(rows: [Row]) -> Text {
  rank(rows).map(tier => tier.map(each => "{rank_of(each.entrant)}").join("=")).join(" ")
}

test "points come first, then goal difference, then goals, and each is per game" {
  expect order([row(0, "WWD", 9, 0), row(1, "WW", 2, 0)]) == "1 0"
  expect order([row(0, "WW", 9, 6), row(1, "W", 2, 0)]) == "1 0"
  expect order([row(0, "WW", 5, 3), row(1, "W", 3, 2)]) == "1 0"
  expect order([row(0, "L", 0, 2), row(1, "LL", 0, 3)]) == "1 0"
}

test "level teams keep their order" {
  expect order([row(3, "WW", 2, 0), row(2, "D", 0, 0), row(1, "W", 1, 0), row(0, "W", 2, 0)])
    == "0 3=1 2"
  expect order([]) == ""
}

test "records that round to the same figure aren't level" {
  // 23 points from 17 games and 27 from 20 both print as 1.35.
  more = row(1, "WWW" + "D".repeat(14), 3, 0)
  expect order([row(0, "W".repeat(9) + "L".repeat(11), 90, 11), more]) == "1 0"

  most = Int(u32.max_value())
  expect order([row(0, "WWW", 3 * most - 1, 0), row(1, "WW", 2 * most, 0)]) == "1 0"
}
