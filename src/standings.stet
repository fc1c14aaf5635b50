// A round robin's table.
import ./draw { Slot }
import ./rules { are_distinct }

pub data Score { home: u32, away: u32 }

pub Score is Shown {
  fn text(self) -> Text { "{@home}-{@away}" }
}

pub fn Score.flipped(self) -> Score { Score { home: @away, away: @home } }
pub fn Score.is_draw(self) -> Bool { @home == @away }

pub data Played { home: Slot, away: Slot, goals: Score }

pub data Row {
  entrant: Slot,
  won: Int = 0,
  drawn: Int = 0,
  lost: Int = 0,
  scored: Int = 0,
  conceded: Int = 0,
}

pub fn Row.played(self) -> Int { @won + @drawn + @lost }
pub fn Row.points(self) -> Int { 3 * @won + @drawn }
pub fn Row.goal_difference(self) -> Int { @scored - @conceded }

fn Row.strength(self) -> (Int, Int, Int) { (@points(), @goal_difference(), @scored) }

spec fn goals_for(team: Slot, game: Played) -> Int {
  if game.home == team { game.goals.home } else if game.away == team { game.goals.away } else { 0 }
}

spec fn goals_against(team: Slot, game: Played) -> Int {
  if game.home == team { game.goals.away } else if game.away == team { game.goals.home } else { 0 }
}

spec fn is_drawn_by(team: Slot, game: Played) -> Bool {
  (game.home == team or game.away == team) and game.goals.home == game.goals.away
}

// The row adds up its own team's side of each game, and nothing else.
pub spec fn is_tally(row: Row, games: [Played]) -> Bool {
  team = row.entrant
  row.won == games.count(game => goals_for(team, game) > goals_against(team, game))
    and row.drawn == games.count(game => is_drawn_by(team, game))
    and row.lost == games.count(game => goals_for(team, game) < goals_against(team, game))
    and row.scored == games.sum(game => goals_for(team, game))
    and row.conceded == games.sum(game => goals_against(team, game))
}

// Points, goal difference and goals scored. More is better.
spec fn merit(team: Slot, games: [Played]) -> (Int, Int, Int) {
  opaque

  wins = games.count(game => goals_for(team, game) > goals_against(team, game))
  scored = games.sum(game => goals_for(team, game))
  (
    3 * wins + games.count(game => is_drawn_by(team, game)),
    scored - games.sum(game => goals_against(team, game)),
    scored,
  )
}

spec fn of_equal_merit(team: Slot, entrants: [Slot], games: [Played]) -> [Slot] {
  entrants.filter(other => merit(other, games) == merit(team, games))
}

spec fn among(teams: [Slot], games: [Played]) -> [Played] {
  games.filter(game => teams.has(game.home) and teams.has(game.away))
}

// How many teams the scores put above this one. README.md gives the same rule in words.
pub spec fn count_above(team: Slot, entrants: [Slot], games: [Played]) -> Int {
  decreases entrants.size

  tied = of_equal_merit(team, entrants, games)
  if tied.size >= entrants.size { return 0 }
  entrants.count(other => merit(other, games) > merit(team, games))
    + count_above(team, tied, among(tied, games))
}

// The teams that the scores can't separate from this one, including itself.
pub spec fn level_with(team: Slot, entrants: [Slot], games: [Played]) -> [Slot] {
  claim if are_distinct(entrants) { are_distinct(result) }
  decreases entrants.size

  tied = of_equal_merit(team, entrants, games)
  if tied.size >= entrants.size { entrants } else { level_with(team, tied, among(tied, games)) }
}

// Each of the tier's teams has `above` teams above it, and is level with just the tier.
pub spec fn is_tier(tier: [Row], above: Int, entrants: [Slot], games: [Played]) -> Bool {
  tier.size > 0 and every row in tier {
    entrants.has(row.entrant)
      and is_tally(row, games)
      and count_above(row.entrant, entrants, games) == above
      and level_with(row.entrant, entrants, games) == tier.map(each => each.entrant)
  }
}

pub spec fn row_count(tiers: [List<Row>]) -> Int { tiers.sum(tier => tier.size) }

pub spec fn are_top_tiers(tiers: [List<Row>], entrants: [Slot], games: [Played]) -> Bool {
  every at, tier in tiers { is_tier(tier, row_count(tiers[..at]), entrants, games) }
}

pub fn row_for(entrant: Slot, games: [Played]) -> Row {
  claim result.entrant == entrant and is_tally(result, games)

  var row = Row { entrant }
  for at, game in games {
    invariant row.entrant == entrant and is_tally(row, games[..at])

    if game.home != entrant and game.away != entrant { continue }
    goals = if game.home == entrant { game.goals } else { game.goals.flipped() }
    row.scored += goals.home
    row.conceded += goals.away
    if goals.is_draw() {
      row.drawn += 1
    } else if goals.home > goals.away {
      row.won += 1
    } else {
      row.lost += 1
    }
  }

  row
}

// Returns the table from the top, with teams that nothing separates in the same inner list. Teams
// that are level on points and goals are ranked again, on just the games among themselves.
pub fn rank(entrants: [Slot], games: [Played]) -> List<List<Row>> {
  claim are_top_tiers(result, entrants, games) and row_count(result) == entrants.size

  rows = entrants.map(entrant => row_for(entrant, games))
  prove every row in rows { row.strength() == merit(row.entrant, games) }
  strengths = rows.map(row => row.strength())
  prove every at, team in entrants { strengths[at] == merit(team, games) }
  var tiers = List<List<Row>>(), next = strengths.max()
  while next is some(strength) {
    invariant are_top_tiers(tiers, entrants, games)
    invariant match next {
      some(best) => row_count(tiers) == entrants.count(team => merit(team, games) > best)
        and strengths.has(best)
      none => row_count(tiers) == entrants.size
    }

    level = rows.filter(row => row.strength() == strength)
    proof level_rows(entrants, games, rows, strength)
    spec tied = entrants.filter(team => merit(team, games) == strength)
    prove level.map(row => row.entrant) == tied
    prove level.size > 0
    prove every row in level {
      entrants.has(row.entrant) and is_tally(row, games) and merit(row.entrant, games) == strength
    }

    prove every row in level { of_equal_merit(row.entrant, entrants, games) == tied }
    prove every row in level {
      count_above(row.entrant, entrants, games)
        == row_count(tiers)
          + if level.size == rows.size {
            0
          } else {
            count_above(row.entrant, tied, among(tied, games))
          }
    }

    more = if level.size == rows.size { [level] } else { head_to_head(level, games) }
    prove every at, tier in more {
      is_tier(tier, row_count(tiers) + row_count(more[..at]), entrants, games)
    }

    prove row_count(more) == entrants.count(team => merit(team, games) == strength)
    tiers += more
    prove row_count(tiers) == entrants.count(team => merit(team, games) >= strength)
    next = strengths.filter(each => each < strength).max()
    prove every team in entrants {
      (merit(team, games) >= strength)
        == (if next is some(best) { merit(team, games) > best } else { true })
    }
  }

  tiers
}

proof fn level_rows(entrants: [Slot], games: [Played], rows: [Row], strength: (Int, Int, Int)) {
  require rows.size == entrants.size
  require every at, row in rows { row.entrant == entrants[at] }
  claim rows.filter(row => merit(row.entrant, games) == strength).map(row => row.entrant)
    == entrants.filter(team => merit(team, games) == strength)

  if rows.size > 0 {
    level_rows(entrants[..rows.size - 1], games, rows[..rows.size - 1], strength)
  }
}

// Splits level teams by the games among themselves. Their rows still count all of their games.
fn head_to_head(level: [Row], games: [Played]) -> List<List<Row>> {
  spec teams = level.map(row => row.entrant)
  claim row_count(result) == level.size
  claim every at, tier in result {
    tier.size > 0 and every row in tier {
      level.has(row)
        and count_above(row.entrant, teams, among(teams, games)) == row_count(result[..at])
        and level_with(row.entrant, teams, among(teams, games)) == tier.map(each => each.entrant)
    }
  }

  if level.size == 1 { return [level] }
  tied = level.map(row => row.entrant)
  by_entrant = Map.of(level, row => (row.entrant, row))
  among_them = games.filter(game => tied.has(game.home) and tied.has(game.away))
  inner = rank(tied, among_them)
  tiers = inner.map(tier => tier.map(row => by_entrant[row.entrant]))
  prove every at, tier in tiers {
    tier.map(row => row.entrant) == inner[at].map(row => row.entrant)
  }

  tiers
}
