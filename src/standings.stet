// A round robin's table.
import ./draw { Slot }

pub data Score { home: u32, away: u32 }

pub Score is Shown {
  fn text(self) -> Text { "{@home}-{@away}" }
}

pub fn Score.flipped(self) -> Score { Score { home: @away, away: @home } }
pub fn Score.is_draw(self) -> Bool { @home == @away }

pub data Played { home: Slot, away: Slot, goals: Score }

pub data Row {
  entrant: Slot,
  won: Int = 0,
  drawn: Int = 0,
  lost: Int = 0,
  scored: Int = 0,
  conceded: Int = 0,
}

pub fn Row.played(self) -> Int { @won + @drawn + @lost }
pub fn Row.points(self) -> Int { 3 * @won + @drawn }
pub fn Row.goal_difference(self) -> Int { @scored - @conceded }

fn Row.sort_key(self) -> (Int, Int, Int) { (-@points(), -@goal_difference(), -@scored) }

fn row_for(entrant: Slot, games: [Played]) -> Row {
  var row = Row { entrant }
  for game in games {
    if game.home != entrant and game.away != entrant { continue }
    goals = if game.home == entrant { game.goals } else { game.goals.flipped() }
    row.scored += goals.home
    row.conceded += goals.away
    if goals.is_draw() {
      row.drawn += 1
    } else if goals.home > goals.away {
      row.won += 1
    } else {
      row.lost += 1
    }
  }

  row
}

// Returns the table from the top, with teams that nothing separates in the same inner list. Teams
// that are level on points and goals are ranked again, on just the games among themselves.
pub fn rank(entrants: [Slot], games: [Played]) -> List<List<Row>> {
  rows = entrants.map(entrant => row_for(entrant, games)).sorted_by(row => row.sort_key())
  by_entrant = Map.of(rows, row => (row.entrant, row))
  var tiers = List<List<Row>>()
  for level in rows.chunks_by(row => row.sort_key()) {
    if level.size == 1 or level.size == rows.size {
      tiers.push(level)
      continue
    }

    tied = level.map(row => row.entrant)
    among_them = games.filter(game => tied.has(game.home) and tied.has(game.away))
    for tier in rank(tied, among_them) { tiers.push(tier.map(row => by_entrant[row.entrant])) }
  }

  tiers
}
