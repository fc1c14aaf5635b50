import ./helpers { compiled, cup, mistake, notes, outline, teams, two_groups, with_teams }

test "groups are dealt evenly, and feed a bracket and placement games" {
  tournament = with_teams(
    7,
    two_groups + """
      Cup = knockout: 1st in A, 1st in B, 2nd in A, 2nd in B
      Bronze = game: semifinal losers of Cup
      Fifth = game: 3rd in A, 3rd in B
      Seventh = game: 4th in A, 4th in B
      """,
  )
  expect tournament.schedule.draw.contests[0].entrants == [:team(0), :team(3), :team(4)]
  expect outline(tournament, from_round: 4) == [
    "4 Cup semifinal 1: 1st in A v 2nd in B",
    "4 Cup semifinal 2: 1st in B v 2nd in A",
    "4 Fifth: 3rd in A v 3rd in B",
    "5 Cup final: winner of Cup semifinal 1 v winner of Cup semifinal 2",
    "5 Bronze: loser of Cup semifinal 2 v loser of Cup semifinal 1",
  ]
  expect notes(tournament)
    == ["6: A has 3 teams, so nobody is 4th", "6: Seventh isn't played: 4th in B has a bye"]
}

test "a consolation bracket has only the teams that really lost" {
  games = with_teams(each(2..34), cup + "Plate = knockout: round 1 losers of Cup").schedule.games
  openers = games.count(game => game.round == 0)
  expect games.count(game => game.label.starts_with("Plate")) == openers - 1
}

test "a game that's a bye passes on its winner, and has no loser" {
  tournament = with_teams(
    3,
    "One = game: T1, seed 4\nWon = game: winner of One, T2\nLost = game: loser of One, T3",
  )
  expect outline(tournament) == ["1 Won: T1 v T2"]
  expect tournament.notes.last() == Message { line: 1, text: "there are no games for T3" }
}

test "a team that's alone in its stage is a round 1 winner" {
  halves = "E, W = playoff: all teams\nFinal = game: round 1 winners of E, round 1 winners of W"
  expect outline(with_teams(3, halves)) == ["1 W: T2 v T3", "2 Final: T1 v winner of W"]
}

test "every team gets through round 1, unless it loses a game in it" {
  listed = each(1..10)
  signed_up = each(1..=listed)
  tournament = with_teams(
    signed_up,
    "X = {each("knockout", "placement", "playoff")}: seeds 1 to {listed}\nplaces: round 1 winners of X",
  )
  openers = tournament.schedule.games.count(game => game.round == 0)
  expect tournament.places.sum(tier => tier.size) == signed_up - openers
}

test "in a playoff for eight that six teams enter, the top two have byes" {
  expect outline(with_teams(6, "P = playoff: seeds 1 to 8\nPlate = knockout: losers of P")) == [
    "1 P game 1: T3 v T6",
    "1 P game 2: T4 v T5",
    "2 Plate final: loser of P game 2 v loser of P game 1",
  ]
}

test "a playoff that's short of teams loses their games, and keeps the others as they were" {
  listed = each(2..14)
  signed_up = each(1..listed)
  line = "{each("P", "P, Q", "P, Q, R")} = playoff: seeds 1 to {listed}"
  present = List.filled_by(signed_up, seed => Slot.team(seed))
  planned = with_teams(listed, line).schedule.games.map(game => (game.home, game.away))
  expect with_teams(signed_up, line).schedule.games.map(game => (game.home, game.away))
    == planned.filter(((home, away)) => present.has(home) and present.has(away))
}

test "a playoff of nothing but byes passes everyone on, and says so" {
  tournament = with_teams(
    6,
    two_groups + "P = playoff: 3rd in A, 3rd in B, 4th in A, 4th in B\nFifth = game: winners of P",
  )
  expect outline(tournament, from_round: 4) == ["4 Fifth: 3rd in A v 3rd in B"]
  expect tournament.notes.last()?.text == "P isn't played: all of its teams have byes"
}

test "the entrants after a missing one move up, even if that pairs two from one group" {
  plate = "Plate = knockout: 3rd in A, 3rd in B, 4th in A, 4th in B"
  expect outline(with_teams(7, two_groups + plate), from_round: 4) == [
    "4 Plate semifinal: 3rd in B v 4th in B",
    "5 Plate final: 3rd in A v winner of Plate semifinal",
  ]
}

test "a bracket with no quarterfinals has no quarterfinal winners, and a note says so" {
  tournament = with_teams(4, cup + "places: quarterfinal winners of Cup")
  expect tournament.places.is_empty()
  expect tournament.notes.first() == Message { line: 3, text: "Cup has no quarterfinal" }
}

test "an entry that runs to the last team has no byes" {
  expect outline(with_teams(2, "P = playoff: all teams, seeds 3 to last")) == ["1 P: T1 v T2"]
}

test "a vast number of byes is quick, and can't overflow" {
  vast = "seeds 3 to {1 << 55}"
  expect outline(with_teams(2, "P = playoff: all teams, {vast}")).is_empty()
  expect mistake(teams(2) + "P = playoff: {vast}, {vast}, {vast}")
    .ends_with("too many entrants to count")
}

test "a place can feed a second stage only after the first" {
  gold = two_groups + "Gold = game: 1st in A, 1st in B\n"
  expect mistake(teams(6) + gold + "Silver = game: winner of A, 2nd in B")
    == "4: 1st in A can't feed both Gold and Silver, which run together. "
      + "If you mean it to, write \"game after Gold:\""
  expect outline(
    with_teams(6, gold + "Silver = game after Gold: 1st in A, 2nd in B"),
    from_round: 4,
  ) == ["4 Gold: 1st in A v 1st in B", "5 Silver: 1st in A v 2nd in B"]
}

test "advice to wait for a stage keeps the stages that the line already waits for" {
  expect mistake(teams(6) + two_groups + "Cup = knockout after A: all teams")
    .ends_with("write \"knockout after A, B:\"")
}

test "teams that are still in a bracket can't be taken out of it" {
  expect mistake(teams(8) + cup + "Side = playoff: round 1 winners of Cup")
    .starts_with("3: winner of Cup quarterfinal 1 can't feed both Cup and Side")
  expect mistake(teams(4) + "Cup = placement: all teams\nBronze = game: semifinal losers of Cup")
    .contains("can't feed both Cup and Bronze")
}

test "one team can't get into a round twice under two names" {
  expect mistake(
    teams(6) + two_groups + "Gold = game: 1st in A, 1st in B\nExtra = game after A, B: T1, T2"
  )
    == "4: T1 (Extra) and 1st in A (Gold) could be the same team, and both play in round 4. "
      + "If you mean it to, write \"game after A, B, Gold:\""
  expect mistake(teams(6) + two_groups + "Gold = game: 1st in A, T1")
    == "3: 1st in A and T1 could be the same team"
  expect mistake(teams(3) + "A = round robin: all teams, T2") == "2: T2 is listed twice"
}

test "one team can be in two stages that run together, under two names and in different rounds" {
  stages = """
    Gold = game: 1st in A, 1st in B
    Super = game: winner of Gold, 2nd in B
    Shield = knockout after Gold: 1st in A, 3rd in A, 3rd in B
    """
  expect outline(with_teams(6, two_groups + stages), from_round: 5) == [
    "5 Super: winner of Gold v 2nd in B",
    "5 Shield semifinal: 3rd in A v 3rd in B",
    "6 Shield final: 1st in A v winner of Shield semifinal",
  ]
}

test "no team can take two final places" {
  expect mistake(teams(4) + cup + "places: winner of Cup, winner of Cup semifinal 1")
    == "3: winner of Cup final and winner of Cup semifinal 1 could be the same team"
}

const spring_cup: [u8] = embed "../examples/spring-cup.txt"

test "an eighth team in the spring cup leaves one without a final place, and a note says so" {
  seven = spring_cup.utf8_lossy()
  expect compiled(seven).notes.is_empty()
  expect compiled(seven.replace("Red Kites", "Red Kites, Owls")).notes
    == [Message { line: 10, text: "final places are given to 7 of the 8 teams" }]
}

test "any name that's accepted means the same team or stage on a later line" {
  var name = ""
  for _ in 0..3 { name += each("", "Pool", " ", "#", "2", "after", " in ") }
  format = each(
    "teams: a,{name}, Pool\nX, Y = round robin: all teams\n",
    "teams: a, b, c, d, e, f\nX,{name}, Pool = round robin: all teams\n",
  )
  tournament = compiled(format) catch _ { return }
  for slot in tournament.schedule.draw.slots {
    written = tournament.names.placeholder(slot)
    expect compiled("{format}places: {written}").places == [layout.alone(slot)]
  }
}

test "other mistakes" {
  expect mistake(teams(3) + "Final = game: all teams")
    .starts_with("2: Final is one game, but has 3 teams")
  expect mistake(teams(4) + "A, a = game: all teams")
    == "2: there's already a stage or a game called \"a\""
  expect mistake(teams(4) + cup + "Cup final = game: 1st to 2nd in Cup")
    .contains("called \"Cup final\"")
  expect mistake(teams(2) + "A = game: winner of A, T1")
    == "2: no stage above this line is called \"A\""
  expect mistake(teams(2) + "A = game after A: all teams")
    == "2: no stage above this line is called \"A\""
}
