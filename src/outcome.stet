// The terms in which `progress.apply` states the rules of NOTES.md about results. None of this
// runs.
import ./standings { Played, Row, Score, is_tally }
import ./results { Results, ScoreLine }
import ./compiler { Tournament }
import ./draw { Slot, is_outcome, same_team_is_foreseen, source }
import ./layout { Game }
import ./progress { GameResult, Progress }
import ./source as words { key }
import ./rules { are_distinct }

// Every game of the contest has a result.
pub spec fn is_finished(
  tournament: Tournament,
  results: Map<Size, GameResult>,
  contest: Int,
) -> Bool {
  every at, game in tournament.schedule.games { game.contest != contest or results.has(at + 1) }
}

// A place is filled only when its contest has finished, and by an entrant that has no other place
// in it.
pub spec fn is_possible(tournament: Tournament, progress: Progress) -> Bool {
  is_outcome(tournament.schedule.draw, progress.holders) and every slot, _ in progress.holders {
    is_finished(tournament, progress.results, source(slot))
  }
}

// Rule 2, of the teams that are filled in.
pub spec fn nobody_is_double_booked(tournament: Tournament, holders: Map<Slot, Size>) -> Bool {
  games = tournament.schedule.games
  every at, game in games {
    not is_same_team(holders, game.home, game.away) and every earlier in 0..at {
      other = games[earlier]
      other.round != game.round or every side in [game.home, game.away] {
        not is_same_team(holders, side, other.home) and not is_same_team(holders, side, other.away)
      }
    }
  }
}

pub spec fn is_same_team(holders: Map<Slot, Size>, a: Slot, b: Slot) -> Bool {
  holders.has(a) and holders.get(a) == holders.get(b)
}

// Rule 7. Each result is the one that the file gives, for the two teams that are in its game.
pub spec fn are_credited(tournament: Tournament, reported: Results, progress: Progress) -> Bool {
  games = tournament.schedule.games
  every number, scores in progress.results {
    0 < number <= games.size
      and reported.scores.get(number) is some(line)
      and is_credited(tournament, progress.holders, games[number - 1], line, scores)
  }
}

pub spec fn is_credited(
  tournament: Tournament,
  holders: Map<Slot, Size>,
  game: Game,
  line: ScoreLine,
  scores: GameResult,
) -> Bool {
  teams = tournament.names.teams
  holders.get(game.home) is some(home)
    and holders.get(game.away) is some(away)
    and home < teams.size
    and away < teams.size
    and says(line, teams[home], teams[away], scores)
}

// The line names both teams, and gives each of them its own goals and penalties.
pub spec fn says(line: ScoreLine, home: Str, away: Str, scores: GameResult) -> Bool {
  any reading in line.readings {
    (key(reading.left) == key(home)
        and key(reading.right) == key(away)
        and scores.goals == reading.goals
        and scores.penalties == line.penalties)
      or (key(reading.left) == key(away)
        and key(reading.right) == key(home)
        and scores.goals == swapped(reading.goals)
        and scores.penalties == line.penalties.map(kicks => swapped(kicks)))
  }
}

spec fn swapped(score: Score) -> Score { Score { home: score.away, away: score.home } }

// The results so far of a group's games.
pub spec fn played_in(
  tournament: Tournament,
  results: Map<Size, GameResult>,
  contest: Size,
) -> [Played] {
  games = tournament.schedule.games
  results.entry_list()
    .flat_map(entry => if games.get(entry.key - 1) is some(game) and is_in_group(game, contest) {
      [Played { home: game.home, away: game.away, goals: entry.value.goals }]
    } else {
      []
    })
}

// Rule 7, of the tables. A row adds up its own team's results in its own group.
pub spec fn are_tallied(tournament: Tournament, progress: Progress) -> Bool {
  every contest, group in progress.groups {
    group.played == played_in(tournament, progress.results, contest)
      and (group.games_left > 0 or are_tallies(group.tiers, group.played))
  }
}

pub spec fn are_tallies(tiers: [List<Row>], played: [Played]) -> Bool {
  every tier in tiers {
    every row in tier { is_tally(row, played) }
  }
}

pub proof fn outcomes_keep_teams_apart(tournament: Tournament, holders: Map<Slot, Size>) {
  require is_outcome(tournament.schedule.draw, holders)
  claim nobody_is_double_booked(tournament, holders)

  prove every a: Slot {
    every b: Slot {
      if is_same_team(holders, a, b) { tournament.schedule.draw.may_be_same(a, b) }
    }
  } by {
    same_team_is_foreseen(tournament.schedule.draw, holders, a, b)
  }
}

// A contest's entrants are different teams, since every two of them have a game.
pub proof fn entrants_differ(tournament: Tournament, holders: Map<Slot, Size>, contest: Size) {
  require is_outcome(tournament.schedule.draw, holders),
    contest < tournament.schedule.draw.contests.size

  spec entrants = tournament.schedule.draw.contests[contest].entrants
  claim are_distinct(entrants)
  claim every a in entrants {
    every b in entrants { a == b or not is_same_team(holders, a, b) }
  }

  outcomes_keep_teams_apart(tournament, holders)
  prove every a in 0..entrants.size {
    every b in 0..a {
      entrants[a] != entrants[b] and not is_same_team(holders, entrants[a], entrants[b])
    }
  }
}

pub proof fn knockout_game_is_alone(tournament: Tournament, at: Size) {
  spec games = tournament.schedule.games

  require at < games.size

  claim every other_at, other in games {
    if other.contest == games[at].contest and other_at != at {
      not other.needs_winner and not games[at].needs_winner
    }
  }
}

// How many of a group's games have no result.
pub spec fn games_left(
  tournament: Tournament,
  results: Map<Size, GameResult>,
  contest: Size,
) -> Int {
  games = tournament.schedule.games
  range_list(0, games.size).count(at => is_in_group(games[at], contest) and not results.has(at + 1))
}

pub spec fn is_in_group(game: Game, contest: Size) -> Bool {
  game.contest == contest and not game.needs_winner
}

pub spec fn groups_are_counted(tournament: Tournament, progress: Progress) -> Bool {
  every contest, group in progress.groups {
    group.games_left == games_left(tournament, progress.results, contest)
  }
}

pub proof fn one_game_fewer(
  tournament: Tournament,
  before: Map<Size, GameResult>,
  at: Size,
  after: Map<Size, GameResult>,
) {
  spec games = tournament.schedule.games

  require at < games.size, not before.has(at + 1)
  require every number: Size {
    after.has(number) == (number == at + 1 or before.has(number))
  }

  claim every contest: Size {
    games_left(tournament, after, contest)
      == games_left(tournament, before, contest) - Int(is_in_group(games[at], contest))
  } by {
    count_differs_at(
      range_list(0, games.size),
      at,
      each => is_in_group(games[each], contest) and not before.has(each + 1),
      each => is_in_group(games[each], contest) and not after.has(each + 1),
    )
  }
}

pub proof fn none_left(tournament: Tournament, results: Map<Size, GameResult>, at: Size) {
  spec games = tournament.schedule.games

  require at < games.size, not games[at].needs_winner
  require games_left(tournament, results, games[at].contest) == 0

  claim is_finished(tournament, results, games[at].contest)

  prove every each in 0..games.size { range_list(0, games.size)[each] == each }
}

pub proof fn one_more_played(
  tournament: Tournament,
  before: Map<Size, GameResult>,
  at: Size,
  scores: GameResult,
  after: Map<Size, GameResult>,
) {
  require at < tournament.schedule.games.size
  require after.entry_list() == before.entry_list() + [MapEntry { key: at + 1, value: scores }]

  spec game = tournament.schedule.games[at]
  claim every contest: Size {
    played_in(tournament, after, contest)
      == played_in(tournament, before, contest)
        + if is_in_group(game, contest) {
          [Played { home: game.home, away: game.away, goals: scores.goals }]
        } else {
          []
        }
  }
}
