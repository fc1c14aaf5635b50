// Applies results to the fixtures, and fills each slot that they settle.
import ./compiler { Tournament }
import ./draw { Slot, loser_of, winner_of }
import ./layout { Game }
import ./names { Names }
import ./results { Results, ScoreLine, TieLine }
import ./source { Message, key }
import ./standings { Played, Row, Score }

// Both scores have the fixture's home team first.
pub data GameResult { goals: Score, penalties: Score? }

pub data Group { games_left: Size = 0, played: List<Played> = [], tiers: List<List<Row>> = [] }

pub type Progress {
  names: Names,
  holders: Map<Slot, Size> = Map(),                     // the seed of the team in each settled slot
  pub readonly results: Map<Size, GameResult> = Map(),  // by the game's number
  pub readonly groups: Map<Size, Group> = Map(),        // by contest
}

// The team in a slot, or its placeholder if that isn't settled.
pub fn Progress.name(self, slot: Slot) -> Text {
  if @holders.get(slot) is some(seed) { @names.teams[seed] } else { @names.placeholder(slot) }
}

// Goes through the games in playing order, so the order of the file's lines doesn't matter.
pub fn apply(tournament: Tournament, reported: Results) -> Progress {
  games = tournament.schedule.games
  for number, score in reported.scores {
    if number > games.size {
      fail Message { line: score.line, text: "there's no game {number}" }
    }
  }

  var progress = Progress.before_kickoff(tournament), unused_ties = copy reported.ties
  for at, game in games {
    score = reported.scores.get(at + 1) else continue
    result = progress.checked_result(game, at + 1, score)
    progress.results[at + 1] = result
    if game.needs_winner {
      progress.settle_game(game, result)
      continue
    }

    edit group = progress.groups[game.contest]
    group.played.push(Played { home: game.home, away: game.away, goals: result.goals })
    group.games_left -= 1
    if group.games_left == 0 {
      group.tiers = standings.rank(entrants(tournament, game.contest), group.played)
      progress.settle_group(game.contest, edit unused_ties)
    }
  }

  if unused_ties.first() is some(tie) {
    fail Message {
      line: tie.line,
      text: "no finished group called \"{tie.group}\" has a tie between just these teams",
    }
  }

  for contest, edit group in progress.groups {
    if group.games_left > 0 {
      group.tiers = standings.rank(entrants(tournament, contest), group.played)
    }
  }

  progress
}

fn entrants(tournament: Tournament, contest: Size) -> [Slot] {
  tournament.schedule.draw.contests[contest].entrants
}

pub fn Progress.before_kickoff(tournament: Tournament) -> Progress {
  var progress = Progress { names: tournament.names }
  for seed in 0..tournament.names.teams.size { progress.holders[:team(seed)] = seed }
  for game in tournament.schedule.games {
    if not game.needs_winner {
      progress.groups.get_or_insert(game.contest, Group {}).games_left += 1
    }
  }

  progress
}

// A result has to name the game's own teams. Otherwise correcting an earlier score, or editing the
// format, could hand it to teams that never played it.
fn Progress.checked_result(self, game: Game, number: Size, score: ScoreLine) -> GameResult {
  line = score.line
  for side in [game.home, game.away] {
    if not @holders.has(side) {
      fail Message { line, text: "game {number} can't have a result yet: {@why_unsettled(side)}" }
    }
  }

  (home, away) = (@name(game.home), @name(game.away))
  result = home_first(score, home, away) else fail Message {
    line,
    text: "game {number} is {home} v {away}, but this line names other teams",
  }

  if objection(game, result) is some(why) { fail Message { line, text: "game {number} {why}" } }
  result
}

fn Progress.why_unsettled(self, slot: Slot) -> Text {
  if slot is :place(contest, _) and @groups.get(contest) is some(group) and group.games_left == 0 {
    return "{@name(slot)} is tied, and needs a \"tie in {@names.contests[contest].text}:\" line"
  }

  "the results don't yet say who is {@name(slot)}"
}

fn home_first(score: ScoreLine, home: Str, away: Str) -> GameResult? {
  for reading in score.readings {
    named = (key(reading.left), key(reading.right))
    if named == (key(home), key(away)) {
      return GameResult { goals: reading.goals, penalties: score.penalties }
    }

    if named == (key(away), key(home)) {
      return GameResult {
        goals: reading.goals.flipped(),
        penalties: score.penalties.map(kicks => kicks.flipped()),
      }
    }
  }

  none
}

fn objection(game: Game, result: GameResult) -> Text? {
  needs_penalties = game.needs_winner and result.goals.is_draw()
  match result.penalties {
    none if needs_penalties => "needs a winner. Add the shoot-out, like \", 4-3 on penalties\""
    some(_) if not needs_penalties => "can't go to penalties, since it isn't a drawn knockout game"
    some(kicks) if kicks.is_draw() => "needs a winner, but its penalties are level too"
    else => none
  }
}

fn Progress.settle_game(edit self, game: Game, result: GameResult) {
  decider = result.penalties else result.goals
  (winner, loser) = if decider.home > decider.away {
    (game.home, game.away)
  } else {
    (game.away, game.home)
  }

  @holders[winner_of(game.contest)] = @holders[winner]
  @holders[loser_of(game.contest)] = @holders[loser]
}

// Fills the places of a finished group. Those of level teams stay open, unless one of `ties` puts
// them in order, which uses it up.
fn Progress.settle_group(edit self, contest: Size, edit ties: List<TieLine>) {
  var tiers = List<List<Row>>()
  for tier in @groups[contest].tiers {
    tiers += @break_tie(@names.contests[contest].text, tier, edit ties)
  }

  var rank = 0
  for tier in tiers {
    if tier is [only] { @holders[:place(contest, rank)] = @holders[only.entrant] }
    rank += tier.size
  }

  @groups[contest].tiers = tiers
}

fn Progress.break_tie(self, group: Str, level: [Row], edit ties: List<TieLine>) -> List<List<Row>> {
  if level.size == 1 { return [level] }

  rows = Map.of(level, row => (key(@name(row.entrant)), row))
  at = ties.find_where(
    tie => key(tie.group) == key(group)
      and tie.order.map(name => key(name)).sorted() == rows.keys().sorted()
  ) else return [level]
  ties.remove(at).order.map(name => List.filled(1, rows[key(name)]))
}
