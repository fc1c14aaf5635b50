// Applies results to the fixtures, and fills each slot that they settle.
import ./rules { are_distinct }
import ./outcome {
  one_more_played, are_credited, is_credited, says, played_in, are_tallied, are_tallies,
  one_game_fewer, none_left, entrants_differ, games_left, groups_are_counted, is_finished,
  is_in_group, is_possible, is_same_team, knockout_game_is_alone, nobody_is_double_booked,
  outcomes_keep_teams_apart,
}
import ./compiler { Tournament }
import ./draw { Slot, is_outcome }
import ./layout { Game }
import ./names { Names }
import ./results { Results, ScoreLine, TieLine }
import ./source { Message, key }
import ./standings { count_above, row_count, are_top_tiers, Played, Row, Score }

// Both scores have the fixture's home team first.
pub data GameResult { goals: Score, penalties: Score? }

pub data Group { games_left: Size = 0, played: List<Played> = [], tiers: List<List<Row>> = [] }

pub type Progress {
  names: Names,
  pub readonly holders: Map<Slot, Size> = Map(),        // the seed of the team in each settled slot
  pub readonly results: Map<Size, GameResult> = Map(),  // by the game's number
  pub readonly groups: Map<Size, Group> = Map(),        // by contest
}

// The team in a slot, or its placeholder if that isn't settled.
pub fn Progress.name(self, slot: Slot) -> Text {
  if @holders.get(slot) is some(seed) { @names.teams[seed] } else { @names.placeholder(slot) }
}

// Goes through the games in playing order, so the order of the file's lines doesn't matter.
pub fn apply(tournament: Tournament, reported: Results) -> Progress {
  claim if succeeds { is_possible(tournament, result) }

  // Rule 2.
  claim if succeeds { nobody_is_double_booked(tournament, result.holders) }

  // Rule 7, and that no result is left out.
  claim if succeeds {
    are_credited(tournament, reported, result) and are_tallied(tournament, result)
  }

  claim if succeeds {
    every _, group in result.groups { are_tallies(group.tiers, group.played) }
  }

  claim if succeeds {
    every number, _ in reported.scores { number == 0 or result.results.has(number) }
  }

  games = tournament.schedule.games
  for number, score in reported.scores {
    if number > games.size {
      fail Message { line: score.line, text: "there's no game {number}" }
    }
  }

  prove every number, _ in reported.scores { number <= games.size }
  var progress = Progress.before_kickoff(tournament), unused_ties = copy reported.ties
  for at, game in games {
    invariant is_possible(tournament, progress) and groups_are_counted(tournament, progress)
    invariant every number, _ in progress.results { number <= at }
    invariant every number, _ in reported.scores {
      number == 0 or number > at or progress.results.has(number)
    }

    invariant progress.names.teams == tournament.names.teams
    invariant are_credited(tournament, reported, progress) and are_tallied(tournament, progress)

    score = reported.scores.get(at + 1) else continue
    progress.record(tournament, at, progress.checked_result(game, at + 1, score), edit unused_ties)
  }

  if unused_ties.first() is some(tie) {
    fail Message {
      line: tie.line,
      text: "no finished group called \"{tie.group}\" has a tie between just these teams",
    }
  }

  rank_unfinished(tournament, edit progress.groups)
  proof outcomes_keep_teams_apart(tournament, progress.holders)
  progress
}

fn rank_unfinished(tournament: Tournament, edit groups: Map<Size, Group>) {
  claim every contest: Size { groups.has(contest) == (old groups).has(contest) }
  claim every contest, group in groups {
    (old groups).get(contest) is some(before)
      and group == Group { ..before, tiers: group.tiers }
      and if group.games_left > 0 {
        are_tallies(group.tiers, group.played)
      } else {
        group == before
      }
  }

  for contest, edit group in groups {
    if group.games_left > 0 {
      group.tiers = standings.rank(entrants(tournament, contest), group.played)
    }
  }
}

// Adds the result of the game at `at`, and fills the places that it settles.
fn Progress.record(
  edit self,
  tournament: Tournament,
  at: Size,
  scores: GameResult,
  edit ties: List<TieLine>,
) {
  proved require at < tournament.schedule.games.size, not @results.has(at + 1)
  proved require is_possible(tournament, self), groups_are_counted(tournament, self)
  proved require are_tallied(tournament, self)
  claim is_possible(tournament, self) and groups_are_counted(tournament, self)
  claim are_tallied(tournament, self)
  claim every slot, team in old @holders { @holders.get(slot) == team }
  claim every number: Size {
    @results.get(number) == if number == at + 1 { scores } else { (old @results).get(number) }
  }

  game = tournament.schedule.games[at]
  prove every slot, _ in @holders { draw.source(slot) != game.contest }
  proof knockout_game_is_alone(tournament, at)
  @results[at + 1] = scores
  prove @results.entry_list()
    == (old @results).entry_list() + [MapEntry { key: at + 1, value: scores }]
  proof one_more_played(tournament, old @results, at, scores, @results)
  proof one_game_fewer(tournament, old @results, at, @results)
  if game.needs_winner {
    proof entrants_differ(tournament, @holders, game.contest)
    @fill(tournament, game.contest, 0, finishing_order(game, scores))
    return
  }

  edit group = @groups[game.contest]
  group.played.push(Played { home: game.home, away: game.away, goals: scores.goals })
  group.games_left -= 1
  if group.games_left == 0 {
    proof none_left(tournament, @results, at)
    tiers = @settle_group(tournament, game.contest, edit ties)
    @groups[game.contest].tiers = tiers
  }
}

fn entrants(tournament: Tournament, contest: Size) -> [Slot] {
  tournament.schedule.draw.contests[contest].entrants
}

pub fn Progress.before_kickoff(tournament: Tournament) -> Progress {
  claim is_possible(tournament, result) and groups_are_counted(tournament, result)
  claim result.results.is_empty() and result.names.teams == tournament.names.teams
  claim are_tallied(tournament, result)

  var progress = Progress { names: tournament.names }
  for seed in 0..tournament.names.teams.size {
    invariant every slot, team in progress.holders { team < seed and slot == :team(team) }

    progress.holders[:team(seed)] = seed
  }

  games = tournament.schedule.games
  for at, game in games {
    invariant every contest: Size {
      (progress.groups.get(contest)?.games_left else 0)
        == range_list(0, at).count(each => is_in_group(games[each], contest))
    }

    if not game.needs_winner {
      progress.groups.get_or_insert(game.contest, Group {}).games_left += 1
    }
  }

  progress
}

// A result has to name the game's own teams. Otherwise correcting an earlier score, or editing the
// format, could hand it to teams that never played it.
fn Progress.checked_result(self, game: Game, number: Size, score: ScoreLine) -> GameResult {
  claim if succeeds {
    @holders.get(game.home) is some(home_seed)
      and @holders.get(game.away) is some(away_seed)
      and home_seed < @names.teams.size
      and away_seed < @names.teams.size
      and says(score, @names.teams[home_seed], @names.teams[away_seed], result)
  }

  line = score.line
  for side in [game.home, game.away] {
    if not @holders.has(side) {
      fail Message { line, text: "game {number} can't have a result yet: {@why_unsettled(side)}" }
    }
  }

  (home, away) = (@name(game.home), @name(game.away))
  scores = home_first(score, home, away) else fail Message {
    line,
    text: "game {number} is {home} v {away}, but this line names other teams",
  }

  if objection(game, scores) is some(why) { fail Message { line, text: "game {number} {why}" } }
  scores
}

fn Progress.why_unsettled(self, slot: Slot) -> Text {
  if slot is :place(contest, _) and @groups.get(contest) is some(group) and group.games_left == 0 {
    return "{@name(slot)} is tied, and needs a \"tie in {@names.contests[contest].text}:\" line"
  }

  "the results don't yet say who is {@name(slot)}"
}

fn home_first(score: ScoreLine, home: Str, away: Str) -> GameResult? {
  claim if result is some(scores) { says(score, home, away, scores) }

  for reading in score.readings {
    named = (key(reading.left), key(reading.right))
    if named == (key(home), key(away)) {
      return GameResult { goals: reading.goals, penalties: score.penalties }
    }

    if named == (key(away), key(home)) {
      return GameResult {
        goals: reading.goals.flipped(),
        penalties: score.penalties.map(kicks => kicks.flipped()),
      }
    }
  }

  none
}

fn objection(game: Game, result: GameResult) -> Text? {
  needs_penalties = game.needs_winner and result.goals.is_draw()
  match result.penalties {
    none if needs_penalties => "needs a winner. Add the shoot-out, like \", 4-3 on penalties\""
    some(_) if not needs_penalties => "can't go to penalties, since it isn't a drawn knockout game"
    some(kicks) if kicks.is_draw() => "needs a winner, but its penalties are level too"
    else => none
  }
}

// A knockout game's winner, and then its loser.
fn finishing_order(game: Game, scores: GameResult) -> List<Slot> {
  decider = scores.penalties else scores.goals
  if decider.home > decider.away { [game.home, game.away] } else { [game.away, game.home] }
}

// Gives a contest's places, from `first` down, to some of its entrants. Nothing else fills a place.
fn Progress.fill(edit self, tournament: Tournament, contest: Size, first: Size, order: [Slot]) {
  spec flow = tournament.schedule.draw
  proved require is_outcome(flow, @holders), contest < flow.contests.size
  proved require first + order.size <= flow.contests[contest].entrants.size, are_distinct(order)
  proved require every entrant in order { flow.contests[contest].entrants.has(entrant) }
  proved require every slot, _ in @holders {
    if slot is :place(id, rank) and id == contest {
      rank < first and every entrant in order { not is_same_team(@holders, slot, entrant) }
    }
  }

  claim is_outcome(flow, @holders) and is_filled(old @holders, contest, first, order, @holders)

  proof entrants_differ(tournament, @holders, contest)
  for at, entrant in order {
    invariant is_filled(old @holders, contest, first, order[..at], @holders)

    @holders[:place(contest, first + at)] = @holders[entrant]
  }
}

spec fn is_filled(
  before: Map<Slot, Size>,
  contest: Size,
  first: Size,
  order: [Slot],
  after: Map<Slot, Size>,
) -> Bool {
  (every entrant in order { before.has(entrant) }) and every slot: Slot {
    if slot is :place(id, rank) and id == contest and first <= rank < first + order.size {
      after.get(slot) == before.get(order[rank - first])
    } else {
      after.get(slot) == before.get(slot)
    }
  }
}

// Fills the places of a finished group, and returns its table. The places of level teams stay open,
// unless one of `ties` puts them in order, which uses it up.
fn Progress.settle_group(
  edit self,
  tournament: Tournament,
  contest: Size,
  edit ties: List<TieLine>,
) -> List<List<Row>> {
  spec flow = tournament.schedule.draw
  proved require is_outcome(flow, @holders), contest < flow.contests.size
  proved require @groups.has(contest), every slot, _ in @holders { draw.source(slot) != contest }
  claim is_outcome(flow, @holders) and are_tallies(result, @groups[contest].played)
  claim every slot: Slot {
    draw.source(slot) == contest or @holders.get(slot) == (old @holders).get(slot)
  }

  teams = entrants(tournament, contest)
  spec played = @groups[contest].played
  ranked = standings.rank(teams, @groups[contest].played)
  var tiers = List<List<Row>>(), above = 0
  for at, level in ranked {
    invariant is_outcome(flow, @holders) and above == row_count(ranked[..at])
    invariant are_tallies(tiers, played)
    invariant every slot: Slot {
      draw.source(slot) == contest or @holders.get(slot) == (old @holders).get(slot)
    }

    invariant every slot, _ in @holders {
      if slot is :place(id, rank) and id == contest {
        rank < above and any entrant in teams {
          is_same_team(@holders, slot, entrant) and count_above(entrant, teams, played) <= rank
        }
      }
    }

    if @put_in_order(@names.contests[contest].text, level, edit ties) is some(rows) {
      proof entrants_differ(tournament, @holders, contest)
      prove are_distinct(level.map(row => row.entrant))
      prove above + level.size <= teams.size
      order = rows.map(row => row.entrant)
      prove every entrant in order {
        teams.has(entrant) and count_above(entrant, teams, played) == above
      }

      @fill(tournament, contest, above, order)
      prove every rank in above..above + order.size {
        is_same_team(@holders, :place(contest, rank), order[rank - above])
      }

      tiers += rows.map(row => List.filled(1, row))
    } else {
      tiers.push(level)
    }

    above += level.size
  }

  tiers
}

fn Progress.put_in_order(self, group: Str, level: [Row], edit ties: List<TieLine>) -> List<Row>? {
  claim if result is some(rows) { is_permutation(rows, level) }

  if level.size == 1 { return level }
  for at, tie in copy ties {
    if key(tie.group) != key(group) { continue }
    order = tie.order.map(name => key(name))
    rows = level.sorted_by(row => order.find(key(@name(row.entrant))) else order.size)
    if rows.map(row => key(@name(row.entrant))) == order {
      _ = ties.remove(at)
      return rows
    }
  }

  none
}
