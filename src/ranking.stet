// Orders a ranking's band, whose teams have the same place in groups that may differ in size.
import ./standings { Row }

// Multiplying each side's totals by the other's games compares them per game, exactly.
fn scaled(row: Row, games: Int) -> (Int, Int, Int) {
  (row.points() * games, row.goal_difference() * games, row.scored * games)
}

fn beats(row: Row, other: Row) -> Bool { scaled(row, other.played()) > scaled(other, row.played()) }

// Returns the rows from the best, with level teams in the same inner list, in the order given.
pub fn rank(rows: [Row]) -> List<List<Row>> {
  require rows.all(row => row.played() > 0)

  beaten_by = rows.map(row => rows.count(other => beats(other, row)))
  var tiers = List<List<Row>>(), above = 0
  while beaten_by.find_where(count => count == above) is some(at) {
    level = rows.filter(row => not beats(row, rows[at]) and not beats(rows[at], row))
    above += level.size
    tiers.push(level)
  }

  tiers
}
