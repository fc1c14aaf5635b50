// How the rules carry over as each result is recorded, and the terms that this needs.
part of outcome

// How many of a group's games have no result.
pub spec fn games_left(
  tournament: Tournament,
  results: Map<Size, GameResult>,
  contest: Size,
) -> Int {
  games = tournament.schedule.games
  range_list(0, games.size).count(at => is_in_group(games[at], contest) and not results.has(at + 1))
}

pub spec fn groups_are_counted(tournament: Tournament, progress: Progress) -> Bool {
  every contest, group in progress.groups {
    group.games_left == games_left(tournament, progress.results, contest)
  }
}

pub spec fn is_same_elsewhere(
  before: Map<Slot, Size>,
  contest: Size,
  after: Map<Slot, Size>,
) -> Bool {
  every slot: Slot {
    draw.source(slot) == contest or after.get(slot) == before.get(slot)
  }
}

pub proof fn others_stay_credited(
  tournament: Tournament,
  reported: Results,
  before: Progress,
  at: Size,
  after: Progress,
) {
  require are_credited(tournament, reported, before), at < tournament.schedule.games.size
  require every slot, team in before.holders { after.holders.get(slot) == team }
  require every number: Size {
    number == at + 1 or after.results.get(number) == before.results.get(number)
  }

  require reported.scores.get(at + 1) is some(line)
    and after.results.get(at + 1) is some(scores)
    and is_credited(tournament, before.holders, tournament.schedule.games[at], line, scores)
  claim are_credited(tournament, reported, after)
}

pub proof fn outcomes_keep_teams_apart(tournament: Tournament, holders: Map<Slot, Size>) {
  require is_outcome(tournament.schedule.draw, holders)
  claim nobody_is_double_booked(tournament, holders)

  prove every a: Slot {
    every b: Slot {
      if is_same_team(holders, a, b) { tournament.schedule.draw.may_be_same(a, b) }
    }
  } by {
    same_team_is_foreseen(tournament.schedule.draw, holders, a, b)
  }
}

// A contest's entrants are different teams, since every two of them have a game, or it's a band.
pub proof fn entrants_differ(tournament: Tournament, holders: Map<Slot, Size>, contest: Size) {
  require is_outcome(tournament.schedule.draw, holders),
    contest < tournament.schedule.draw.contests.size

  spec entrants = tournament.schedule.draw.contests[contest].entrants
  claim are_distinct(entrants)
  claim every a in entrants {
    every b in entrants { a == b or not is_same_team(holders, a, b) }
  }

  outcomes_keep_teams_apart(tournament, holders)
  prove every a in 0..entrants.size {
    every b in 0..a {
      entrants[a] != entrants[b] and not is_same_team(holders, entrants[a], entrants[b])
    }
  }
}

pub proof fn knockout_game_is_alone(tournament: Tournament, at: Size) {
  spec games = tournament.schedule.games

  require at < games.size

  claim every other_at, other in games {
    if other.contest == games[at].contest and other_at != at {
      not other.needs_winner and not games[at].needs_winner
    }
  }
}

pub proof fn one_game_fewer(
  tournament: Tournament,
  before: Map<Size, GameResult>,
  at: Size,
  after: Map<Size, GameResult>,
) {
  spec games = tournament.schedule.games

  require at < games.size, not before.has(at + 1)
  require every number: Size {
    after.has(number) == (number == at + 1 or before.has(number))
  }

  claim every contest: Size {
    games_left(tournament, after, contest)
      == games_left(tournament, before, contest) - Int(is_in_group(games[at], contest))
  } by {
    count_differs_at(
      range_list(0, games.size),
      at,
      each => is_in_group(games[each], contest) and not before.has(each + 1),
      each => is_in_group(games[each], contest) and not after.has(each + 1),
    )
  }
}

pub proof fn none_left(tournament: Tournament, results: Map<Size, GameResult>, at: Size) {
  spec games = tournament.schedule.games

  require at < games.size, not games[at].needs_winner
  require games_left(tournament, results, games[at].contest) == 0

  claim is_finished(tournament, results, games[at].contest)
}

pub proof fn one_more_played(
  tournament: Tournament,
  before: Map<Size, GameResult>,
  at: Size,
  scores: GameResult,
  after: Map<Size, GameResult>,
) {
  require at < tournament.schedule.games.size
  require after.entry_list() == before.entry_list() + [MapEntry { key: at + 1, value: scores }]

  spec game = tournament.schedule.games[at]
  claim every contest: Size {
    played_in(tournament, after, contest)
      == played_in(tournament, before, contest)
        + if is_in_group(game, contest) {
          [Played { home: game.home, away: game.away, goals: scores.goals }]
        } else {
          []
        }
  }
}

// One more result changes nothing that the other contests had settled.
pub proof fn others_stay_earned(
  tournament: Tournament,
  ties: [TieLine],
  before: Progress,
  at: Size,
  after: Progress,
) {
  require at < tournament.schedule.games.size

  spec game = tournament.schedule.games[at]

  require are_earned(tournament, ties, before)
  require every slot, team in before.holders { after.holders.get(slot) == team }
  require is_same_elsewhere(before.holders, game.contest, after.holders)
  require every number: Size {
    number == at + 1 or after.results.get(number) == before.results.get(number)
  }

  require every contest: Size {
    contest == game.contest
      or played_in(tournament, after.results, contest)
        == played_in(tournament, before.results, contest)
  }

  require is_settled(tournament, ties, after, at)

  claim are_earned(tournament, ties, after)

  knockout_game_is_alone(tournament, at)
  prove every other_at in 0..tournament.schedule.games.size {
    is_settled(tournament, ties, after, other_at)
  } by {
    other = tournament.schedule.games[other_at]
    prove is_settled(tournament, ties, before, other_at)
    if not other.needs_winner and other.contest != game.contest {
      played = played_in(tournament, before.results, other.contest)
      prove played == played_in(tournament, after.results, other.contest)
      group_stays_settled(tournament, ties, before.holders, other.contest, played, after.holders)
    }

    // A game of the same contest is this one, or else it's in the same group.
    if other.contest == game.contest { prove is_settled(tournament, ties, after, other_at) }
    if other.needs_winner { prove is_settled(tournament, ties, after, other_at) }
  }
}

proof fn group_stays_settled(
  tournament: Tournament,
  ties: [TieLine],
  before: Map<Slot, Size>,
  contest: Size,
  played: [Played],
  after: Map<Slot, Size>,
) {
  require is_group_settled(tournament, ties, before, contest, played)
  require every slot, team in before { after.get(slot) == team }
  require every slot, team in after { draw.source(slot) != contest or before.get(slot) == team }
  claim is_group_settled(tournament, ties, after, contest, played)
}
