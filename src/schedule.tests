import ./draw { loser_of, winner_of }

fn game_in(round: Int, home: Slot, away: Slot) -> Game {
  Game { round, label: "Game", contest: 0, home, away, needs_winner: true }
}

fn after_one_game() -> Draw {
  var draw = Draw(4)
  _ = draw.add_contest([:team(0), :team(1)])
  draw
}

test "games are put in order of their rounds" {
  games = [
    game_in(1, winner_of(0), :team(2)),
    game_in(0, :team(0), :team(1)),
    game_in(1, loser_of(0), :team(3)),
  ]
  expect arrange(after_one_game(), games).games == [games[1], games[0], games[2]]
}

test "a round that could need a team twice is refused" {
  games = [game_in(1, winner_of(0), :team(2)), game_in(1, :team(3), :team(1))]
  expect arrange(after_one_game(), games) fails Clash { one: :team(1), other: :place(0, 0), .. }
}

test "a game that could be against oneself is refused" {
  expect arrange(after_one_game(), [game_in(1, loser_of(0), :team(0))]) fails Clash { .. }
}
