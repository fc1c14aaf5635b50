// Applies results to the fixtures, game by game. filling.stet fills the places that they settle,
// and blame.stet picks the line to report when a `tie in` line may be at fault.
import ./blame
import ./compiler { Tournament }
import ./draw { Slot, is_outcome }
import ./filling
import ./layout { Game }
import ./mistakes { Objection, refused_result }
import ./names { Names }
import ./outcome {
  are_credited, are_earned, are_ranked, are_tallied, are_tallies, better_records_come_first,
  games_left, groups_are_counted, has_winner, is_band_settled, is_game_settled, is_group_record,
  is_group_settled, is_in_group, is_possible, is_same_elsewhere, nobody_is_double_booked,
  only_ranks_more, played_in, says,
}
import ./ranking
import ./results { Results, ScoreLine, TieLine }
import ./source { key }
import ./standings { Played, Row, Score }

// Both scores have the fixture's home team first.
pub data GameResult { goals: Score, penalties: Score? }

pub data Group { games_left: Size = 0, played: List<Played> = [], tiers: List<List<Row>> = [] }

// `records` are in the order of the band's entrants, and `tiers` has them from the best.
pub data Band { records: List<Row>, tiers: List<List<Row>> }

pub type Progress {
  names: Names,
  pub readonly holders: Map<Slot, Size> = Map(),        // the seed of the team in each settled slot
  pub readonly results: Map<Size, GameResult> = Map(),  // by the game's number
  pub readonly groups: Map<Size, Group> = Map(),        // by contest
  pub readonly bands: Map<Size, Band> = Map(),          // by contest, once its teams are known
  pub readonly used_ties: Set<Size> = Set(),            // by position in the results' list
}

// The team in a slot, or its placeholder if that isn't settled.
pub fn Progress.name(self, slot: Slot) -> Text {
  if @holders.get(slot) is some(seed) { @names.teams[seed] } else { @names.placeholder(slot) }
}

fn Progress.knows_teams(self, game: Game) -> Bool {
  @holders.has(game.home) and @holders.has(game.away)
}

// Whether a place is open only because teams are level.
pub fn Progress.is_tied(self, slot: Slot) -> Bool {
  :place(contest, _) = slot else return false
  not @holders.has(slot) and (@is_finished_group(contest) or @bands.has(contest))
}

fn Progress.is_finished_group(self, contest: Size) -> Bool { @groups.get(contest)?.games_left == 0 }

pub fn Progress.before_kickoff(tournament: Tournament) -> Progress {
  claim is_possible(tournament, result) and groups_are_counted(tournament, result)
  claim result.results.is_empty()
    and result.bands.is_empty()
    and identical(result.names, tournament.names)
  claim are_tallied(tournament, result) and every slot, _ in result.holders { slot is :team(_) }

  var progress = Progress { names: tournament.names }
  for seed in 0..tournament.names.teams.size {
    invariant every slot, team in progress.holders { team < seed and slot == :team(team) }

    progress.holders[:team(seed)] = seed
  }

  games = tournament.schedule.games
  for at, game in games {
    invariant every contest: Size {
      (progress.groups.get(contest)?.games_left else 0)
        == range_list(0, at).count(each => is_in_group(games[each], contest))
    }

    if not game.needs_winner {
      progress.groups.get_or_insert(game.contest, Group {}).games_left += 1
    }
  }

  progress
}

// Goes through the games in playing order, so the order of the file's lines doesn't matter.
pub fn apply(tournament: Tournament, reported: Results) -> Progress {
  claim if succeeds { is_possible(tournament, result) }

  // Rule 2.
  claim if succeeds { nobody_is_double_booked(tournament, result.holders) }

  // Rule 6.
  claim if succeeds { are_earned(tournament, reported.ties, result) }

  // Rules 11 and 12.
  claim if succeeds { are_ranked(tournament, reported.ties, result) }
  claim if succeeds { better_records_come_first(result) }

  // Rule 7, and that no result is left out.
  claim if succeeds {
    are_credited(tournament, reported, result) and are_tallied(tournament, result)
  }

  claim if succeeds {
    every _, group in result.groups { are_tallies(group.tiers, group.played) }
  }

  claim if succeeds {
    every number, _ in reported.scores { number == 0 or result.results.has(number) }
  }

  games = tournament.schedule.games
  for number, score in reported.scores {
    if number > games.size {
      fail refused_result(tournament.names, number, score, :no_such_game)
    }
  }

  var progress = Progress.before_kickoff(tournament)
  for at, game in games {
    // `record` needs this of the results so far.
    invariant is_possible(tournament, progress) and groups_are_counted(tournament, progress)
    invariant every number, _ in progress.results { number <= at }
    invariant every number, _ in reported.scores {
      number == 0 or number > at or progress.results.has(number)
    }

    // Each result keeps the rules, so all of them together do.
    invariant are_earned(tournament, reported.ties, progress)
      and are_ranked(tournament, reported.ties, progress)
      and are_credited(tournament, reported, progress)
      and are_tallied(tournament, progress)

    score = reported.scores.get(at + 1) else continue
    if not progress.knows_teams(game) {
      fail blame.for_early_result(tournament, progress, at + 1, score, reported.ties)
    }

    scores = progress.checked_result(game, at + 1, score)
    spec before = progress
    progress.record(tournament, at, scores, reported.ties)
    proof outcome.others_stay_credited(tournament, reported, before, at, progress)
    proof outcome.bands_stay_ranked(tournament, reported.ties, before, game.contest, progress)
    if progress.is_finished_group(game.contest) {
      spec unranked = progress
      progress.settle_bands(tournament, reported.ties)
      proof outcome.games_stay_earned(tournament, reported, unranked, progress)
    }
  }

  if blame.for_spare_tie(tournament, progress, reported.ties) is some(mistake) { fail mistake }

  rank_unfinished(tournament, edit progress.groups)
  proof outcome.outcomes_keep_teams_apart(tournament, progress.holders)
  proof outcome.ranked_in_order(tournament, reported.ties, progress)
  progress
}

fn rank_unfinished(tournament: Tournament, edit groups: Map<Size, Group>) {
  claim every contest: Size { groups.has(contest) == (old groups).has(contest) }
  claim every contest, group in groups {
    (old groups).get(contest) is some(before)
      and group == Group { ..before, tiers: group.tiers }
      and if group.games_left > 0 {
        are_tallies(group.tiers, group.played)
      } else {
        group == before
      }
  }

  for contest, edit group in groups {
    if group.games_left > 0 {
      group.tiers = standings.rank(entrants(tournament, contest), group.played)
    }
  }
}

// Adds the result of the game at `at`, and fills the places that it settles.
fn Progress.record(
  edit self,
  tournament: Tournament,
  at: Size,
  scores: GameResult,
  ties: [TieLine],
) {
  proved require at < tournament.schedule.games.size, not @results.has(at + 1)
  proved require is_possible(tournament, self), groups_are_counted(tournament, self)
  proved require are_tallied(tournament, self), are_earned(tournament, ties, self)
  proved require not tournament.schedule.games[at].needs_winner or has_winner(scores)
  claim are_earned(tournament, ties, self)
  claim is_possible(tournament, self) and groups_are_counted(tournament, self)
  claim are_tallied(tournament, self)
  claim every slot, team in old @holders { @holders.get(slot) == team }
  claim every contest: Size {
    contest == tournament.schedule.games[at].contest
      or played_in(tournament, @results, contest) == played_in(tournament, old @results, contest)
  }

  claim is_same_elsewhere(old @holders, tournament.schedule.games[at].contest, @holders)
  claim every number: Size {
    @results.get(number) == if number == at + 1 { scores } else { (old @results).get(number) }
  }

  game = tournament.schedule.games[at]
  prove every slot, _ in @holders { draw.source(slot) != game.contest }
  proof outcome.knockout_game_is_alone(tournament, at)
  @results[at + 1] = scores
  prove @results.entry_list()
    == (old @results).entry_list() + [MapEntry { key: at + 1, value: scores }]
  proof outcome.one_more_played(tournament, old @results, at, scores, @results)
  proof outcome.one_game_fewer(tournament, old @results, at, @results)
  if game.needs_winner {
    proof outcome.entrants_differ(tournament, @holders, game.contest)
    filling.fill(tournament, edit @holders, game.contest, 0, finishing_order(game, scores))
    prove is_game_settled(@holders, game, scores)
  } else {
    edit group = @groups[game.contest]
    group.played.push(Played { home: game.home, away: game.away, goals: scores.goals })
    group.games_left -= 1
    if group.games_left == 0 {
      proof outcome.none_left(tournament, @results, at)
      prove @groups[game.contest].played == played_in(tournament, @results, game.contest)
      tiers = @settle_group(tournament, game.contest, ties)
      @groups[game.contest].tiers = tiers
    }
  }

  proof outcome.others_stay_earned(tournament, ties, old self, at, self)
}

fn entrants(tournament: Tournament, contest: Size) -> [Slot] {
  tournament.schedule.draw.contests[contest].entrants
}

// A result has to name the game's own teams. Otherwise correcting an earlier score, or editing the
// format, could hand it to teams that never played it.
fn Progress.checked_result(self, game: Game, number: Size, score: ScoreLine) -> GameResult {
  proved require @knows_teams(game)
  claim if succeeds and game.needs_winner { has_winner(result) }
  claim if succeeds {
    @holders.get(game.home) is some(home_seed)
      and @holders.get(game.away) is some(away_seed)
      and home_seed < @names.teams.size
      and away_seed < @names.teams.size
      and says(score, @names.teams[home_seed], @names.teams[away_seed], result)
  }

  (home, away) = (@name(game.home), @name(game.away))
  scores = home_first(score, home, away)
    else fail refused_result(@names, number, score, :other_teams(home, away))
  if penalties_objection(game, scores) is some(why) {
    fail refused_result(@names, number, score, why)
  }

  scores
}

fn home_first(score: ScoreLine, home: Str, away: Str) -> GameResult? {
  claim if result is some(scores) { says(score, home, away, scores) }

  for reading in score.readings {
    named = (key(reading.left), key(reading.right))
    if named == (key(home), key(away)) {
      return GameResult { goals: reading.goals, penalties: score.penalties }
    }

    if named == (key(away), key(home)) {
      return GameResult {
        goals: reading.goals.flipped(),
        penalties: score.penalties.map(kicks => kicks.flipped()),
      }
    }
  }

  none
}

fn penalties_objection(game: Game, result: GameResult) -> Objection? {
  needs_penalties = game.needs_winner and result.goals.is_draw()
  match result.penalties {
    none if needs_penalties => :missing_penalties
    some(_) if not needs_penalties => :needless_penalties
    some(kicks) if kicks.is_draw() => :level_penalties
    else => none
  }
}

// A knockout game's winner, and then its loser.
fn finishing_order(game: Game, scores: GameResult) -> List<Slot> {
  decider = scores.penalties else scores.goals
  if decider.home > decider.away { [game.home, game.away] } else { [game.away, game.home] }
}

// Fills the places of a finished group, and returns its table.
fn Progress.settle_group(
  edit self,
  tournament: Tournament,
  contest: Size,
  ties: [TieLine],
) -> List<List<Row>> {
  spec flow = tournament.schedule.draw
  proved require is_outcome(flow, @holders), contest < flow.contests.size
  proved require @groups.has(contest), every slot, _ in @holders { draw.source(slot) != contest }
  spec played = (old @groups)[contest].played
  claim is_outcome(flow, @holders) and is_same_elsewhere(old @holders, contest, @holders)
  claim is_group_settled(tournament, ties, @holders, contest, played)
    and are_tallies(result, played)

  ranked = standings.rank(entrants(tournament, contest), @groups[contest].played)
  proof outcome.group_is_a_table(tournament, @holders, contest, played, ranked)
  filling.settle_table(tournament, edit @holders, contest, ranked, ties, edit @used_ties)
}

// A band is settled when the last of its teams is known, whatever the rest of its ranking awaits.
fn Progress.settle_bands(edit self, tournament: Tournament, ties: [TieLine]) {
  proved require is_possible(tournament, self), are_tallied(tournament, self)
  proved require are_ranked(tournament, ties, self)
  claim is_possible(tournament, self) and are_ranked(tournament, ties, self)
  claim only_ranks_more(tournament, old @holders, @holders)

  for id, contest in tournament.schedule.draw.contests {
    invariant is_outcome(tournament.schedule.draw, @holders) and are_ranked(tournament, ties, self)
    invariant only_ranks_more(tournament, old @holders, @holders)

    if not contest.is_band or @bands.has(id) { continue }
    if not contest.entrants.all(place => @holders.has(place)) { continue }
    records = contest.entrants.map(place => @group_record(tournament, place))
    spec before = self
    tiers = @settle_band(tournament, id, records, ties)
    proof outcome.bands_stay_ranked(tournament, ties, before, id, self)
    prove outcome.is_ranked(tournament, ties, @holders, @results, id, records)
    @bands[id] = Band { records, tiers }
  }
}

// The row of the team that took a group's place, with that place as its entrant.
fn Progress.group_record(self, tournament: Tournament, place: Slot) -> Row {
  proved require are_tallied(tournament, self)
  claim result.entrant == place and is_group_record(tournament, @holders, @results, result)

  :place(group, _) = place else panic("a ranking's entrant isn't a group's place")
  team = entrants(tournament, group).first_where(entrant => @holders[entrant] == @holders[place])
    else panic("a group's place went to a team that isn't in it")
  Row { ..standings.row_for(team, @groups[group].played), entrant: place }
}

// Fills the places of a band whose teams have these records, and returns its table.
fn Progress.settle_band(
  edit self,
  tournament: Tournament,
  band: Size,
  records: [Row],
  ties: [TieLine],
) -> List<List<Row>> {
  spec flow = tournament.schedule.draw
  proved require is_outcome(flow, @holders), band < flow.contests.size
  proved require every slot, _ in @holders { draw.source(slot) != band }
  proved require records.map(row => row.entrant) == flow.contests[band].entrants
  claim is_outcome(flow, @holders) and is_same_elsewhere(old @holders, band, @holders)
  claim every row in records { ranking.games(row) > 0 }
  claim is_band_settled(tournament, ties, @holders, band, records)

  ranked = ranking.rank(records)
  proof outcome.band_is_a_table(tournament, @holders, band, records, ranked)
  filling.settle_table(tournament, edit @holders, band, ranked, ties, edit @used_ties)
}
