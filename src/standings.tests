fn game(home: Size, home_goals: u32, away_goals: u32, away: Size) -> Played {
  Played {
    home: :team(home),
    away: :team(away),
    goals: Score { home: home_goals, away: away_goals },
  }
}

fn order(teams: Size, games: [Played]) -> Text {
  entrants = List.filled_by(teams, seed => Slot.team(seed))
  rank(entrants, games)
    .map(
      tier => tier.map(row => "{entrants.find(row.entrant) else panic("not an entrant")}").join("=")
    )
    .join(" ")
}

test "a row adds up a team's games" {
  row = row_for(:team(0), [game(0, 3, 1, 1), game(2, 2, 2, 0), game(3, 4, 0, 0), game(1, 9, 0, 2)])
  expect row == Row { entrant: :team(0), won: 1, drawn: 1, lost: 1, scored: 5, conceded: 7 }
  expect (row.played(), row.points(), row.goal_difference()) == (3, 4, -2)
}

test "points come first, then goal difference, then goals scored" {
  expect order(3, [game(2, 1, 0, 1), game(2, 1, 0, 0), game(1, 9, 0, 0)]) == "2 1 0"
  expect order(4, [game(0, 5, 4, 1), game(2, 2, 0, 3)]) == "2 0 1 3"
  expect order(4, [game(0, 1, 0, 1), game(2, 2, 1, 3)]) == "2 0 3 1"
}

test "then the games among the level teams" {
  expect order(4, [game(1, 1, 0, 0), game(0, 1, 0, 2), game(3, 1, 0, 1)]) == "3 1 0 2"
}

test "teams that nothing separates stay level" {
  expect order(3, [game(0, 1, 0, 1), game(1, 1, 0, 2), game(2, 1, 0, 0)]) == "0=1=2"
  expect order(3, [game(0, 1, 1, 1), game(2, 1, 0, 0), game(2, 1, 0, 1)]) == "2 0=1"
  expect order(2, []) == "0=1"
}
