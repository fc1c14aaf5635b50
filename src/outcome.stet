// The terms in which `progress.apply` states the rules of NOTES.md about results. None of this
// runs. The order of a group is defined in standings.stet, that of a ranking in ranking.stet, and
// `is_outcome` in draw.stet. The terms that only proofs need are in lemmas/.
import ./compiler { Tournament }
import ./draw { Slot, is_outcome, loser_of, same_team_is_foreseen, winner_of }
import ./layout { Game }
import ./progress { GameResult, Progress }
import ./ranking { count_better, equals_of, is_better }
import ./results { Results, ScoreLine, TieLine }
import ./rules { are_distinct }
import ./source { key }
import ./standings {
  Played, Row, Score, are_top_tiers, count_above, is_tally, level_with, row_count,
}

part lemmas/outcome, lemmas/filling, lemmas/bands

// A place is filled only when its contest has finished, and by an entrant that has no other place
// in it.
pub spec fn is_possible(tournament: Tournament, progress: Progress) -> Bool {
  is_outcome(tournament.schedule.draw, progress.holders) and every slot, _ in progress.holders {
    is_finished(tournament, progress.results, draw.source(slot))
  }
}

// Every game of the contest has a result.
pub spec fn is_finished(
  tournament: Tournament,
  results: Map<Size, GameResult>,
  contest: Int,
) -> Bool {
  every at, game in tournament.schedule.games { game.contest != contest or results.has(at + 1) }
}

// Rule 2, of the teams that are filled in.
pub spec fn nobody_is_double_booked(tournament: Tournament, holders: Map<Slot, Size>) -> Bool {
  games = tournament.schedule.games
  every at, game in games {
    not is_same_team(holders, game.home, game.away) and every earlier in 0..at {
      other = games[earlier]
      other.round != game.round or every side in [game.home, game.away] {
        not is_same_team(holders, side, other.home) and not is_same_team(holders, side, other.away)
      }
    }
  }
}

pub spec fn is_same_team(holders: Map<Slot, Size>, a: Slot, b: Slot) -> Bool {
  holders.has(a) and holders.get(a) == holders.get(b)
}

// Rule 6. With `is_possible`, each place that's filled is filled by the team that earned it.
pub spec fn are_earned(tournament: Tournament, ties: [TieLine], progress: Progress) -> Bool {
  every at in 0..tournament.schedule.games.size { is_settled(tournament, ties, progress, at) }
}

pub spec fn is_settled(
  tournament: Tournament,
  ties: [TieLine],
  progress: Progress,
  at: Size,
) -> Bool {
  opaque

  game = tournament.schedule.games.get(at) else return false
  if game.needs_winner {
    scores = progress.results.get(at + 1) else return true
    return is_game_settled(progress.holders, game, scores)
  }

  played = played_in(tournament, progress.results, game.contest)
  is_group_settled(tournament, ties, progress.holders, game.contest, played)
}

pub spec fn is_game_settled(holders: Map<Slot, Size>, game: Game, scores: GameResult) -> Bool {
  (winner, loser) = if is_home_win(scores) {
    (game.home, game.away)
  } else {
    (game.away, game.home)
  }

  has_winner(scores)
    and is_same_team(holders, winner_of(game.contest), winner)
    and is_same_team(holders, loser_of(game.contest), loser)
}

pub spec fn has_winner(scores: GameResult) -> Bool {
  (is_home_win(scores) or is_away_win(scores))
    and (scores.penalties is none or scores.goals.home == scores.goals.away)
}

spec fn is_home_win(scores: GameResult) -> Bool {
  scores.goals.home > scores.goals.away
    or (scores.goals.home == scores.goals.away
      and scores.penalties is some(kicks)
      and kicks.home > kicks.away)
}

spec fn is_away_win(scores: GameResult) -> Bool {
  scores.goals.home < scores.goals.away
    or (scores.goals.home == scores.goals.away
      and scores.penalties is some(kicks)
      and kicks.home < kicks.away)
}

pub spec fn is_group_settled(
  tournament: Tournament,
  ties: [TieLine],
  holders: Map<Slot, Size>,
  contest: Size,
  played: [Played],
) -> Bool {
  entrants = tournament.schedule.draw.contests.get(contest)?.entrants else []
  every slot, seed in holders {
    if slot is :place(id, rank) and id == contest {
      any entrant in entrants {
        holders.get(entrant) == seed
          and takes_place(
            tournament,
            ties,
            contest,
            seed,
            rank - count_above(entrant, entrants, played),
            level_with(entrant, entrants, played).size,
          )
      }
    }
  }
}

// Whether a team comes `position` places below the top of those that it's level with. It does if
// it's on its own there, or if a tie line for the group has it at that position among them.
pub spec fn takes_place(
  tournament: Tournament,
  ties: [TieLine],
  contest: Size,
  seed: Size,
  position: Int,
  level: Int,
) -> Bool {
  opaque

  claim if result { 0 <= position < level }

  0 <= position < level
    and (level == 1 or any tie in ties {
      tournament.names.contests.get(contest) is some(group)
        and tournament.names.teams.get(seed) is some(team)
        and key(tie.group) == key(group.text)
        and tie.order.size == level
        and key(tie.order[position]) == key(team)
    })
}

// Rule 12. A ranking's place is filled only when every team of its band is known, and goes to the
// one that their records put there. With `is_possible`, those are the records of finished groups.
pub spec fn are_ranked(tournament: Tournament, ties: [TieLine], progress: Progress) -> Bool {
  (every slot, _ in progress.holders {
    if slot is :place(id, _) and tournament.schedule.draw.is_band(id) { progress.bands.has(id) }
  })
    and every id, band in progress.bands {
      tournament.schedule.draw.is_band(id)
        and is_ranked(tournament, ties, progress.holders, progress.results, id, band.records)
    }
}

pub spec fn is_ranked(
  tournament: Tournament,
  ties: [TieLine],
  holders: Map<Slot, Size>,
  results: Map<Size, GameResult>,
  band: Size,
  records: [Row],
) -> Bool {
  opaque

  band < tournament.schedule.draw.contests.size
    and records.map(row => row.entrant) == tournament.schedule.draw.contests[band].entrants
    and (every row in records {
      ranking.games(row) > 0 and is_group_record(tournament, holders, results, row)
    })
    and is_band_settled(tournament, ties, holders, band, records)
}

// The row is for a group's place, and adds up the games in that group of the team that took it.
pub spec fn is_group_record(
  tournament: Tournament,
  holders: Map<Slot, Size>,
  results: Map<Size, GameResult>,
  row: Row,
) -> Bool {
  contests = tournament.schedule.draw.contests
  row.entrant is :place(group, _)
    and group < contests.size
    and any team in contests[group].entrants {
      is_same_team(holders, team, row.entrant)
        and is_tally(Row { ..row, entrant: team }, played_in(tournament, results, group))
    }
}

pub spec fn is_band_settled(
  tournament: Tournament,
  ties: [TieLine],
  holders: Map<Slot, Size>,
  band: Size,
  records: [Row],
) -> Bool {
  every slot, seed in holders {
    if slot is :place(id, rank) and id == band {
      any row in records {
        holders.get(row.entrant) == seed
          and takes_place(
            tournament,
            ties,
            band,
            seed,
            rank - count_better(row, records),
            equals_of(row, records).size,
          )
      }
    }
  }
}

// Rule 11, among the teams that have the same group place.
pub spec fn better_records_come_first(progress: Progress) -> Bool {
  every id, band in progress.bands { is_best_first(progress.holders, id, band.records) }
}

spec fn is_best_first(holders: Map<Slot, Size>, band: Size, records: [Row]) -> Bool {
  every better in records {
    every worse in records {
      every high: Size {
        every low: Size {
          if is_better(better, worse)
              and is_same_team(holders, :place(band, high), better.entrant)
              and is_same_team(holders, :place(band, low), worse.entrant) {
            high < low
          }
        }
      }
    }
  }
}

// The results so far of a group's games.
pub spec fn played_in(
  tournament: Tournament,
  results: Map<Size, GameResult>,
  contest: Size,
) -> [Played] {
  games = tournament.schedule.games
  results.entry_list()
    .flat_map(entry => if games.get(entry.key - 1) is some(game) and is_in_group(game, contest) {
      [Played { home: game.home, away: game.away, goals: entry.value.goals }]
    } else {
      []
    })
}

pub spec fn is_in_group(game: Game, contest: Size) -> Bool {
  game.contest == contest and not game.needs_winner
}

// Rule 7. Each result is the one that the file gives, for the two teams that are in its game.
pub spec fn are_credited(tournament: Tournament, reported: Results, progress: Progress) -> Bool {
  games = tournament.schedule.games
  every number, scores in progress.results {
    0 < number <= games.size
      and reported.scores.get(number) is some(line)
      and is_credited(tournament, progress.holders, games[number - 1], line, scores)
  }
}

pub spec fn is_credited(
  tournament: Tournament,
  holders: Map<Slot, Size>,
  game: Game,
  line: ScoreLine,
  scores: GameResult,
) -> Bool {
  teams = tournament.names.teams
  holders.get(game.home) is some(home)
    and holders.get(game.away) is some(away)
    and home < teams.size
    and away < teams.size
    and says(line, teams[home], teams[away], scores)
}

// The line names both teams, and gives each of them its own goals and penalties.
pub spec fn says(line: ScoreLine, home: Str, away: Str, scores: GameResult) -> Bool {
  any reading in line.readings {
    (key(reading.left) == key(home)
        and key(reading.right) == key(away)
        and scores.goals == reading.goals
        and scores.penalties == line.penalties)
      or (key(reading.left) == key(away)
        and key(reading.right) == key(home)
        and scores.goals == swapped(reading.goals)
        and scores.penalties == line.penalties.map(kicks => swapped(kicks)))
  }
}

spec fn swapped(score: Score) -> Score { Score { home: score.away, away: score.home } }

// Rule 7, of the tables. A row adds up its own team's results in its own group.
pub spec fn are_tallied(tournament: Tournament, progress: Progress) -> Bool {
  every contest, group in progress.groups {
    group.played == played_in(tournament, progress.results, contest)
      and (group.games_left > 0 or are_tallies(group.tiers, group.played))
  }
}

pub spec fn are_tallies(tiers: [List<Row>], played: [Played]) -> Bool {
  every tier in tiers {
    every row in tier { is_tally(row, played) }
  }
}
