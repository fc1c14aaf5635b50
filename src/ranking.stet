// Orders a ranking's band, whose teams have the same place in groups that may differ in size.
import ./rules { are_distinct }
import ./standings { Row, row_count }

part lemmas/ranking

pub spec fn games(row: Row) -> Int { row.won + row.drawn + row.lost }

// This has the sign of `total / count - other_total / other_count`.
spec fn lead(total: Int, count: Int, other_total: Int, other_count: Int) -> Int {
  opaque

  total * other_count - other_total * count
}

// Points per game, then goal difference per game, then goals scored per game. More is better.
pub spec fn is_better(a: Row, b: Row) -> Bool {
  opaque

  points = lead(3 * a.won + a.drawn, games(a), 3 * b.won + b.drawn, games(b))
  difference = lead(a.scored - a.conceded, games(a), b.scored - b.conceded, games(b))
  goals = lead(a.scored, games(a), b.scored, games(b))
  if points != 0 { points > 0 } else if difference != 0 { difference > 0 } else { goals > 0 }
}

pub spec fn count_better(row: Row, rows: [Row]) -> Int {
  rows.count(other => is_better(other, row))
}

// The rows that are level with this one, including itself.
pub spec fn equals_of(row: Row, rows: [Row]) -> [Row] {
  rows.filter(other => not is_better(other, row) and not is_better(row, other))
}

// Each of the tier's rows has `above` better ones, and is level with just the tier.
pub spec fn is_tier(tier: [Row], above: Int, rows: [Row]) -> Bool {
  tier.size > 0 and every row in tier {
    rows.has(row) and count_better(row, rows) == above and equals_of(row, rows) == tier
  }
}

// Multiplying each side's totals by the other's games compares them per game, exactly.
fn scaled(row: Row, games: Int) -> (Int, Int, Int) {
  (row.points() * games, row.goal_difference() * games, row.scored * games)
}

fn beats(row: Row, other: Row) -> Bool {
  claim result == is_better(row, other)

  scaled(row, other.played()) > scaled(other, row.played())
}

fn count_beating(row: Row, rows: [Row]) -> Int {
  claim result == count_better(row, rows)

  rows.count(other => beats(other, row))
}

fn level_with(row: Row, rows: [Row]) -> List<Row> {
  claim result == equals_of(row, rows)

  rows.filter(other => not beats(other, row) and not beats(row, other))
}

// Returns the rows from the best, with level teams in the same inner list, in the order given.
pub fn rank(rows: [Row]) -> List<List<Row>> {
  require rows.all(row => row.played() > 0)
  claim every at, tier in result { is_tier(tier, row_count(result[..at]), rows) }

  beaten_by = rows.map(row => count_beating(row, rows))
  var tiers = List<List<Row>>(), above = 0
  while beaten_by.find_where(count => count == above) is some(at) {
    invariant above == row_count(tiers)

    level = level_with(rows[at], rows)
    proof equals_are_a_tier(rows[at], rows)
    above += level.size
    tiers.push(level)
  }

  tiers
}
