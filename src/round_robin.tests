test round_count {
  0 => 0
  1 => 0
  2 => 1
  3 => 3
  4 => 3
  7 => 7
}

test "every round is full, and home games are shared evenly" {
  teams = each(0..14)
  games = pairings(teams)
  expect games.size == teams * (teams - 1) / 2
  for round in 0..round_count(teams) {
    expect games.count(game => game.round == round) == teams / 2
  }

  for team in 0..teams {
    at_home = games.count(game => game.home == team)
    expect (at_home - games.count(game => game.away == team)).abs() <= 1
  }
}

test "the top two seeds meet last" {
  teams = each(2..10)
  expect pairings(teams).has(Pairing { round: round_count(teams) - 1, home: 0, away: 1 })
}
