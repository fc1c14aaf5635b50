// How the rules carry over as a group's or a band's places are filled, one tier at a time.
part of outcome

pub spec fn is_filled(
  before: Map<Slot, Size>,
  contest: Size,
  first: Int,
  order: [Slot],
  after: Map<Slot, Size>,
) -> Bool {
  (every entrant in order { before.has(entrant) }) and every slot: Slot {
    if slot is :place(id, rank) and id == contest and first <= rank < first + order.size {
      after.get(slot) == before.get(order[rank - first])
    } else {
      after.get(slot) == before.get(slot)
    }
  }
}

pub spec fn are_open_from(holders: Map<Slot, Size>, contest: Size, first: Int) -> Bool {
  every slot, _ in holders {
    if slot is :place(id, rank) and id == contest { rank < first }
  }
}

// Some level teams are in the order in which they take their places.
pub spec fn is_in_order(
  tournament: Tournament,
  ties: [TieLine],
  holders: Map<Slot, Size>,
  contest: Size,
  order: [Slot],
) -> Bool {
  every position, entrant in order {
    if holders.get(entrant) is some(seed) {
      takes_place(tournament, ties, contest, seed, position, order.size)
    }
  }
}

// The tiers have only the contest's entrants, and there's a place for each of those. No entrant is
// in one tier twice, or in two that start at different places.
pub spec fn is_table_of(entrants: [Slot], tiers: [List<Row>]) -> Bool {
  every at, tier in tiers {
    are_distinct(tier.map(row => row.entrant))
      and row_count(tiers[..at]) + tier.size <= entrants.size
      and every row in tier {
        entrants.has(row.entrant) and every other_at, other in tiers {
          every rival in other {
            rival.entrant != row.entrant or row_count(tiers[..other_at]) == row_count(tiers[..at])
          }
        }
      }
  }
}

// Each of the contest's places that's filled went to a team of the tier that it belongs to.
pub spec fn is_table_settled(
  tournament: Tournament,
  ties: [TieLine],
  holders: Map<Slot, Size>,
  contest: Size,
  tiers: [List<Row>],
) -> Bool {
  every slot, seed in holders {
    if slot is :place(id, rank) and id == contest {
      any at, tier in tiers {
        any row in tier {
          holders.get(row.entrant) == seed
            and takes_place(
              tournament,
              ties,
              contest,
              seed,
              rank - row_count(tiers[..at]),
              tier.size,
            )
        }
      }
    }
  }
}

pub spec fn are_rows_of(tiers: [List<Row>], split: [List<Row>]) -> Bool {
  every piece in split {
    every row in piece {
      any tier in tiers { tier.has(row) }
    }
  }
}

pub proof fn group_is_a_table(
  tournament: Tournament,
  holders: Map<Slot, Size>,
  contest: Size,
  played: [Played],
  tiers: [List<Row>],
) {
  require is_outcome(tournament.schedule.draw, holders),
    contest < tournament.schedule.draw.contests.size

  spec entrants = tournament.schedule.draw.contests[contest].entrants

  require are_top_tiers(tiers, entrants, played), row_count(tiers) == entrants.size

  claim is_table_of(entrants, tiers)

  entrants_differ(tournament, holders, contest)
  prove every tier in tiers { are_distinct(tier.map(row => row.entrant)) }
}

pub proof fn band_is_a_table(
  tournament: Tournament,
  holders: Map<Slot, Size>,
  band: Size,
  records: [Row],
  tiers: [List<Row>],
) {
  spec flow = tournament.schedule.draw

  require is_outcome(flow, holders), band < flow.contests.size
  require records.map(row => row.entrant) == flow.contests[band].entrants
  require every at, tier in tiers { ranking.is_tier(tier, row_count(tiers[..at]), records) }

  claim is_table_of(flow.contests[band].entrants, tiers)

  records_differ(tournament, holders, band, records)
  prove every at, tier in tiers {
    are_distinct(tier.map(row => row.entrant))
      and row_count(tiers[..at]) + tier.size <= records.size
  } by {
    ranking.equals_fit(tier[0], records)
  }

  prove every a in records {
    every b in records { a.entrant != b.entrant or a == b }
  }
}

// `rows` are those of the tier at `at`, in the order in which they'll take their places.
pub proof fn tier_has_no_places(
  tournament: Tournament,
  ties: [TieLine],
  holders: Map<Slot, Size>,
  contest: Size,
  tiers: [List<Row>],
  at: Size,
  rows: [Row],
) {
  spec flow = tournament.schedule.draw
  spec order = rows.map(row => row.entrant)

  require is_outcome(flow, holders), contest < flow.contests.size
  require is_table_of(flow.contests[contest].entrants, tiers)
  require at < tiers.size, is_permutation(rows, tiers[at])
  require is_table_settled(tournament, ties, holders, contest, tiers),
    are_open_from(holders, contest, row_count(tiers[..at]))

  claim are_distinct(order)
  claim row_count(tiers[..at]) + order.size <= flow.contests[contest].entrants.size
  claim every entrant in order { flow.contests[contest].entrants.has(entrant) }
  claim every slot, _ in holders {
    if draw.source(slot) == contest {
      every entrant in order { not is_same_team(holders, slot, entrant) }
    }
  }

  entrants_differ(tournament, holders, contest)
  prove are_distinct(tiers[at].map(row => row.entrant))
  prove every row in rows { tiers[at].has(row) }
}

pub proof fn tier_is_settled(
  tournament: Tournament,
  ties: [TieLine],
  before: Map<Slot, Size>,
  contest: Size,
  tiers: [List<Row>],
  at: Size,
  rows: [Row],
  after: Map<Slot, Size>,
) {
  require at < tiers.size, is_permutation(rows, tiers[at])

  spec order = rows.map(row => row.entrant)
  spec above = row_count(tiers[..at])

  require is_table_settled(tournament, ties, before, contest, tiers),
    are_open_from(before, contest, above)
  require is_in_order(tournament, ties, before, contest, order),
    is_filled(before, contest, above, order, after)

  claim is_table_settled(tournament, ties, after, contest, tiers)

  // The new places are the ones that were earned.
  prove every rank in above..above + rows.size {
    row = rows[rank - above]
    before.get(row.entrant) is some(seed)
      and after.get(row.entrant) == seed
      and tiers[at].has(row)
      and takes_place(tournament, ties, contest, seed, rank - above, tiers[at].size)
  }
}
