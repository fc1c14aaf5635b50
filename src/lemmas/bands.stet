// How the rules carry over as each band of a ranking is settled.
part of outcome

// `after` has the same teams as `before`, and perhaps some more in rankings' places.
pub spec fn only_ranks_more(
  tournament: Tournament,
  before: Map<Slot, Size>,
  after: Map<Slot, Size>,
) -> Bool {
  every slot: Slot {
    after.get(slot) == before.get(slot)
      or (tournament.schedule.draw.is_band(draw.source(slot)) and not before.has(slot))
  }
}

// Filling rankings' places changes nothing that the games had settled.
pub proof fn games_stay_earned(
  tournament: Tournament,
  reported: Results,
  before: Progress,
  after: Progress,
) {
  require are_earned(tournament, reported.ties, before), are_credited(tournament, reported, before)
  require only_ranks_more(tournament, before.holders, after.holders),
    identical(before.results, after.results)
  claim are_earned(tournament, reported.ties, after) and are_credited(tournament, reported, after)

  prove every at in 0..tournament.schedule.games.size {
    is_settled(tournament, reported.ties, after, at)
  } by {
    game = tournament.schedule.games[at]
    prove is_settled(tournament, reported.ties, before, at)
    if not game.needs_winner {
      played = played_in(tournament, before.results, game.contest)
      group_stays_settled(
        tournament, reported.ties, before.holders, game.contest, played, after.holders,
      )
    }
  }
}

// What happens in a contest that had no place filled changes nothing for the bands so far.
pub proof fn bands_stay_ranked(
  tournament: Tournament,
  ties: [TieLine],
  before: Progress,
  contest: Size,
  after: Progress,
) {
  require are_ranked(tournament, ties, before),
    is_same_elsewhere(before.holders, contest, after.holders)
  require every slot, _ in before.holders { draw.source(slot) != contest }
  require not before.bands.has(contest)
  require every other: Size {
    other == contest
      or played_in(tournament, after.results, other) == played_in(tournament, before.results, other)
  }

  claim every id, band in before.bands {
    is_ranked(tournament, ties, after.holders, after.results, id, band.records)
  } by {
    prove is_ranked(tournament, ties, before.holders, before.results, id, band.records)
    prove every row in band.records {
      is_group_record(tournament, after.holders, after.results, row)
    }

    prove is_band_settled(tournament, ties, after.holders, id, band.records)
  }
}

// No two of a band's records are one team's.
proof fn records_differ(
  tournament: Tournament,
  holders: Map<Slot, Size>,
  band: Size,
  records: [Row],
) {
  spec flow = tournament.schedule.draw

  require is_outcome(flow, holders), band < flow.contests.size
  require records.map(row => row.entrant) == flow.contests[band].entrants

  claim are_distinct(records.map(row => row.entrant))
  claim every a in records {
    every b in records { a == b or not is_same_team(holders, a.entrant, b.entrant) }
  }

  entrants_differ(tournament, holders, band)
}

pub proof fn ranked_in_order(tournament: Tournament, ties: [TieLine], progress: Progress) {
  require is_outcome(tournament.schedule.draw, progress.holders),
    are_ranked(tournament, ties, progress)
  claim better_records_come_first(progress)

  prove every id, band in progress.bands { is_best_first(progress.holders, id, band.records) } by {
    prove is_ranked(tournament, ties, progress.holders, progress.results, id, band.records)
    records_differ(tournament, progress.holders, id, band.records)
    ranking.better_is_above(band.records)
  }
}
