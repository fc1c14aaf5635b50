// Gives a contest's places to its teams, once the results have put them in order. `holders` has the
// seed of the team in each settled slot.
import ./compiler { Tournament }
import ./draw { Slot, is_outcome }
import ./outcome {
  are_open_from, are_rows_of, is_filled, is_in_order, is_same_elsewhere, is_same_team, is_table_of,
  is_table_settled,
}
import ./results { TieLine }
import ./rules { are_distinct }
import ./source { key }
import ./standings { Row, row_count }

// Gives a contest's places, from `first` down, to some of its entrants. Nothing else fills a place.
pub fn fill(
  tournament: Tournament,
  edit holders: Map<Slot, Size>,
  contest: Size,
  first: Size,
  order: [Slot],
) {
  spec flow = tournament.schedule.draw
  proved require is_outcome(flow, holders), contest < flow.contests.size
  proved require first + order.size <= flow.contests[contest].entrants.size, are_distinct(order)
  proved require every entrant in order { flow.contests[contest].entrants.has(entrant) }
  proved require every slot, _ in holders {
    if slot is :place(id, rank) and id == contest {
      rank < first and every entrant in order { not is_same_team(holders, slot, entrant) }
    }
  }

  claim is_outcome(flow, holders) and is_filled(old holders, contest, first, order, holders)

  proof outcome.entrants_differ(tournament, holders, contest)
  for at, entrant in order {
    invariant is_filled(old holders, contest, first, order[..at], holders)

    holders[:place(contest, first + at)] = holders[entrant]
  }
}

// Fills the places of a finished group or of a band, given its tiers of level teams from the best.
// Returns them with each tier split up that one of `ties` settles, and adds the positions of those
// lines to `used_ties`.
pub fn settle_table(
  tournament: Tournament,
  edit holders: Map<Slot, Size>,
  contest: Size,
  ranked: [List<Row>],
  ties: [TieLine],
  edit used_ties: Set<Size>,
) -> List<List<Row>> {
  spec flow = tournament.schedule.draw
  proved require is_outcome(flow, holders), contest < flow.contests.size
  proved require every slot, _ in holders { draw.source(slot) != contest }
  proved require is_table_of(flow.contests[contest].entrants, ranked)
  claim is_outcome(flow, holders) and is_same_elsewhere(old holders, contest, holders)
  claim is_table_settled(tournament, ties, holders, contest, ranked) and are_rows_of(ranked, result)

  var tiers = List<List<Row>>(), above = 0
  for at, level in ranked {
    invariant is_outcome(flow, holders) and is_same_elsewhere(old holders, contest, holders)
    invariant are_rows_of(ranked, tiers)

    // The places above this tier that are filled were earned, and the rest are still open.
    invariant is_table_settled(tournament, ties, holders, contest, ranked)
    invariant above == row_count(ranked[..at]) and are_open_from(holders, contest, above)

    if put_in_order(tournament, holders, contest, level, ties, edit used_ties) is some(rows) {
      spec before = holders
      proof outcome.tier_has_no_places(tournament, ties, before, contest, ranked, at, rows)
      fill(tournament, edit holders, contest, above, rows.map(row => row.entrant))
      proof outcome.tier_is_settled(tournament, ties, before, contest, ranked, at, rows, holders)
      tiers += rows.map(row => List.filled(1, row))
    } else {
      tiers.push(level)
    }

    above += level.size
  }

  tiers
}

// Level teams have no order, unless one of `ties` gives it.
fn put_in_order(
  tournament: Tournament,
  holders: Map<Slot, Size>,
  contest: Size,
  level: [Row],
  ties: [TieLine],
  edit used_ties: Set<Size>,
) -> List<Row>? {
  claim if result is some(rows) {
    is_permutation(rows, level)
      and is_in_order(tournament, ties, holders, contest, rows.map(row => row.entrant))
  }

  if level.size == 1 { return level }
  names = tournament.names
  for at, tie in ties {
    if key(tie.group) != key(names.contests[contest].text) { continue }
    order = tie.order.map(name => key(name))
    rows =
      level.sorted_by(row => order.find(key(names.teams[holders[row.entrant]])) else order.size)
    if rows.map(row => key(names.teams[holders[row.entrant]])) == order {
      used_ties.add(at)
      return rows
    }
  }

  none
}
