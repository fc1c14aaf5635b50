// Edits a results file at random, as a league's secretary might: results arrive in any order, and
// some are wrong, corrected or taken back. After each edit, the page has to be the plain model's.
import random
import ./compiler { Tournament, compile }
import ./format_model { Format, Line, Pick, Wait }
import ./progress
import ./random_formats { random_format, several_of_each_kind }
import ./report
import ./results
import ./season_model { Known, Report, Season, Tie, work_out }
import ./source { Message }

// Low scores make plenty of ties.
fn random_report(edit rng: random.Rng, format: Format, known: Known, at: Size) -> Report {
  game = format.fixtures[at]
  goals: List<Int> = [rng.below(5) / 2, rng.below(5) / 2]
  needs_kicks = goals[0] == goals[1] and not format.stage(game.stage).is_group
  report = Report {
    number: at + 1,
    teams: [known.name(game.home), known.name(game.away)],
    goals,
    kicks: if needs_kicks { rng.sample([2, 3, 4], 2) } else { [] },
  }

  if rng.below(2) == 0 { report } else { report.flipped() }
}

// Reports some of the games whose teams are known, and settles some of the ties.
fn play_some(edit rng: random.Rng, format: Format, known: Known, edit season: Season) {
  for at, game in format.fixtures {
    is_ready = known.teams.has(game.home) and known.teams.has(game.away)
    if is_ready and not known.reports.has(at + 1) and rng.below(4) > 0 {
      season.reports.push(random_report(edit rng, format, known, at))
    }
  }

  for tie in known.open_ties {
    if rng.below(2) == 0 {
      season.ties.push(Tie { ..tie, order: rng.sample(tie.order, tie.order.size) })
    }
  }
}

// Makes a change that may or may not fit the other results.
fn meddle(edit rng: random.Rng, format: Format, known: Known, edit season: Season) {
  at = rng.below(format.fixtures.size)
  var report = random_report(edit rng, format, known, at)
  season.reports.retain(each => each.number != report.number)
  match rng.below(7) {
    0 => return
    1 => report.teams[rng.below(2)] = format.teams[rng.below(format.teams.size)]
    2 => report.kicks = if report.kicks.is_empty() { [3, 2] } else { [] }
    3 => report.kicks = [3, 3]
    4 => report.number = 1 + rng.below(format.fixtures.size + 1)
    5 => season.ties.push(Tie { group: format.fixtures[at].stage, order: report.teams })
    else => {}
  }

  season.reports.push(report)
}

fn printed(tournament: Tournament, lines: [Text]) -> List<Text>? {
  known = progress.apply(tournament, results.parse(lines.join("\n"))) catch _ { return none }
  report.page(tournament, known)
    .lines()
    .filter(line => not line.is_blank())
    .map(line => line.words().list().join(" "))
}

// Returns what's known at the end.
fn check_season(edit rng: random.Rng, with_rankings: Bool = false, fields: Int? = none) -> Known {
  var format = random_format(edit rng, with_rankings)
  if fields is some(count) { format = format.with_fields(count) }
  last = format.stages[rng.below(format.stages.size)]
  tournament = compile("{format.text}places: all in {last.name}")
  var season = Season {}, known = work_out(format, season)
  for step in 0..20 {
    var edited = copy season
    if step % 2 == 0 or format.fixtures.is_empty() {
      play_some(edit rng, format, known, edit edited)
    } else {
      meddle(edit rng, format, known, edit edited)
    }

    var lines = edited.lines()
    rng.shuffle(edit lines)
    known = work_out(format, edited) catch _ {
      expect printed(tournament, lines) is none
      continue
    }

    expect printed(tournament, lines) == season_model.page(format, last.finish, known)
    season = edited
  }

  known
}

test "the page is the plain model's after each edit, and a bad edit is refused" (seed: u32) {
  var rng = random.new(seed)
  for with_rankings in several_of_each_kind(5) { _ = check_season(edit rng, with_rankings) }
}

test "the random seasons get far enough to fill in plenty of places" {
  var rng = random.new(1), filled = List<Text>()
  for _ in 0..30 { filled += check_season(edit rng).teams.keys() }
  expect filled.count(place => place.starts_with("2nd in")) >= 10
  expect filled.count(place => place.starts_with("loser of")) >= 20
}

test "the random seasons fill in plenty of rankings' places" {
  var rng = random.new(1), filled = List<Text>()
  for _ in 0..30 {
    filled += check_season(edit rng, with_rankings: true).teams.keys()
  }

  expect filled.count(place => place.starts_with("4th in ranking")) >= 20
}

test "the page is the plain model's with fields too" (seed: u32, with_rankings: Bool) {
  var rng = random.new(seed)
  fields = 1 + rng.below(4)
  _ = check_season(edit rng, with_rankings, fields)
}

// The mistake, or the page without its rounds and fields.
fn apart_from_when_and_where(tournament: Tournament, lines: [Text]) -> List<Text> {
  page = printed(tournament, lines) else return ["{refusal(tournament, lines)}"]
  page.filter(line => not line.starts_with("Round ")).map(line => {
    var words = line.words().list()
    if words is [_, "Field", _, ..] { words.remove_range(1, 3) }
    words.join(" ")
  })
}

test "fields change only when and where games are played" (seed: u32, with_rankings: Bool) {
  var rng = random.new(seed), season = Season {}
  format = random_format(edit rng, with_rankings)
  text = "{format.text}places: all in {format.stages[rng.below(format.stages.size)].name}\n"
  (plain, fitted) = (compile(text), compile("{text}fields: {1 + rng.below(4)}"))
  expect fitted.notes == plain.notes
  for _ in 0..6 {
    known = work_out(format, season)
    play_some(edit rng, format, known, edit season)
    var meddled = copy season
    if not format.fixtures.is_empty() { meddle(edit rng, format, known, edit meddled) }
    for lines in [season.lines(), meddled.lines()] {
      expect apart_from_when_and_where(fitted, lines) == apart_from_when_and_where(plain, lines)
    }
  }
}

// Most group games are drawn, so that a group or a ranking often has several ties.
fn play_some_draws(edit rng: random.Rng, format: Format, known: Known, edit season: Season) {
  earlier = season.reports.size
  play_some(edit rng, format, known, edit season)
  for edit report in season.reports[earlier..] {
    is_group = format.stage(format.fixtures[report.number - 1].stage).is_group
    if is_group and rng.below(6) > 0 { report.goals = [0, 0] }
  }
}

test "no later result or tie line changes a name that has filled in" (seed: u32) {
  var rng = random.new(seed), season = Season {}
  format = random_format(edit rng, with_rankings: true)
  tournament = compile(format.text)
  var known = work_out(format, season), named = progress.Progress.before_kickoff(tournament).holders
  for _ in 0..12 {
    play_some_draws(edit rng, format, known, edit season)
    known = work_out(format, season)
    expect printed(tournament, season.lines()) == season_model.page(format, [], known)

    holders = progress.apply(tournament, results.parse(season.lines().join("\n"))).holders
    for slot, team in named { expect holders.get(slot) == team }
    named = holders
  }
}

// Random scores seldom leave three teams level above a fourth.
test "every way that a group of four can go by single goals, before and after its ties are settled" {
  four = Format(4)
  everyone = Pick { text: "all teams", entrants: four.teams }
  format = four.with_line(Line { names: ["A"], kind: "round robin", after: [], picks: [everyone] })
  places = format.stage("A").finish
  tournament = compile("{format.text}places: all in A")
  for way in 0..3.pow(6) {
    var season = Season {}
    for at, game in format.fixtures {
      ending = way / 3.pow(at) % 3
      goals: List<Int> = [Int(ending == 0), Int(ending == 1)]
      season.reports.push(Report { number: at + 1, teams: [game.home, game.away], goals })
    }

    for _ in 0..2 {
      known = work_out(format, season)
      expect printed(tournament, season.lines()) == season_model.page(format, places, known)
      season.ties = known.open_ties.map(tie => Tie { ..tie, order: tie.order.reversed() })
    }
  }
}

fn refusal(tournament: Tournament, lines: [Text]) -> Message {
  _ = progress.apply(tournament, results.parse(lines.join("\n"))) catch e { return e }
  panic("a bad results file was accepted")
}

// A line that was meant for an open tie, but can't settle that or any other.
fn mistyped(edit rng: random.Rng, format: Format, take tie: Tie) -> Tie {
  match rng.below(8) {
    0 => tie.group += "x"
    1 => tie.order[0] += "x"
    2 => tie.order[0] = tie.order[1]
    3 => _ = tie.order.pop()
    4 => tie = Tie { group: tie.group.upper_ascii(), order: tie.order[1..] }
    else => tie = Tie {
      group: format.stages[rng.below(format.stages.size)].name,
      order: tie.order[..1],
    }
  }

  tie
}

// Adds a result for a game whose teams aren't both known, and some mistyped tie lines, to a good
// season. Returns the message.
fn check_blame(
  edit rng: random.Rng,
  format: Format,
  tournament: Tournament,
  season: Season,
  known: Known,
  at: Size,
) -> Text {
  game = format.fixtures[at]
  open_sides = [game.home, game.away].filter(side => not known.teams.has(side))
  awaited = open_sides.flat_map(side => {
    unknown = format.unranked(side).filter(place => not known.teams.has(place))
    if unknown.is_empty() { List.filled(1, side) } else { unknown }
  })

  tied_groups = known.open_ties
    .map(tie => tie.group)
    .filter(group => awaited.any(place => place.ends_with(" in {group}")))
  other_groups = format.stages
    .filter(stage => stage.name.contains("round robin") or stage.is_ranking)
    .map(stage => stage.name)
    .filter(name => not tied_groups.has(name))

  early = Season { reports: [random_report(edit rng, format, known, at)] }.lines()[0]
  var lines = season.lines() + [early], culprits = List<Text>()
  for _ in 0..rng.below(4) {
    tie = mistyped(edit rng, format, rng.choice(known.open_ties) else break)
    line = tie.line()
    lines.push(line)
    if not tied_groups.is_empty() and not other_groups.has(tie.group.lower_ascii()) {
      culprits.push(line)
    }
  }

  rng.shuffle(edit lines)
  message = refusal(tournament, lines)
  if lines.find_where(line => culprits.has(line)) is some(first) {
    on_its_own = refusal(tournament, season.lines() + [lines[first]])
    expect message == Message { line: first + 1, text: on_its_own.text }
  } else {
    expect lines[message.line - 1] == early
    expect message.text == refusal(tournament, season.lines() + [early]).text
  }

  message.text
}

// Two groups feed two more, which feed two knockouts. Few random formats depend so much on ties.
fn groups_into_groups(team_count: Size) -> Format {
  var format = Format(team_count)
  var picks: List<Pick> = [Pick { text: "all teams", entrants: format.teams }]
  for kind in ["round robin", "double round robin", "knockout"] {
    names: List<Text> = ["{kind} a", "{kind} b"]
    format = format.with_line(Line { names, kind, after: [], picks })
    picks = names.map(name => Pick {
      text: "all in {name}",
      entrants: format.stage(name).finish.flat_map(level => level),
      wait: Wait { stage: name, rounds: format.stage(name).length },
    })
  }

  format
}

fn check_early_results(edit rng: random.Rng, with_rankings: Bool = false) -> List<Text> {
  format = if with_rankings or rng.below(2) == 0 {
    random_format(edit rng, with_rankings)
  } else {
    groups_into_groups(3 + rng.below(7))
  }

  tournament = compile(format.text)
  var season = Season {}, known = work_out(format, season), messages = List<Text>()
  for _ in 0..12 {
    play_some_draws(edit rng, format, known, edit season)
    known = work_out(format, season)
    if known.open_ties.is_empty() { continue }
    for at, game in format.fixtures {
      if known.teams.has(game.home) and known.teams.has(game.away) { continue }
      messages.push(check_blame(edit rng, format, tournament, season, known, at))
    }
  }

  messages
}

test "a result that a tie holds up is blamed on the first bad line that may be for it" (seed: u32) {
  var rng = random.new(seed)
  for with_rankings in several_of_each_kind(7) { _ = check_early_results(edit rng, with_rankings) }
}

test "the early results are often held up by a ranking's own tie" {
  var rng = random.new(1), messages = List<Text>()
  for _ in 0..30 {
    messages += check_early_results(edit rng, with_rankings: true)
  }

  // The first is a bad line that was meant for a ranking, even if it has misspelt that name.
  for phrase in ["\"ranking #", "needs a \"tie in ranking"] {
    expect messages.count(message => message.contains(phrase)) >= 20
  }
}

test "the early results get plenty of each message" {
  var rng = random.new(1), messages = List<Text>()
  for _ in 0..30 { messages += check_early_results(edit rng) }
  for phrase in ["no finished group", "is tied, and needs", "don't yet say"] {
    expect messages.count(message => message.contains(phrase)) >= 50
  }
}

fn Tie.line(self) -> Text { Season { ties: [self] }.lines()[0] }

fn Tie.names_ranking(self, format: Format) -> Bool {
  format.stages.any(stage => stage.is_ranking and stage.name == @group.lower_ascii())
}

fn Tie.complaint(self, format: Format) -> Text {
  if not @names_ranking(format) {
    return "no finished group called \"{@group}\" has a tie between just these teams"
  }

  "the ranking \"{@group}\" has no tie between just these teams, "
    + "or still waits for a group's result or \"tie in\" line"
}

// As the season goes on, other tie lines come to depend on each line, and then results do.
test "a tie line with a misspelt team is the mistake, wherever it stands" (seed: u32) {
  var rng = random.new(seed), season = Season {}
  format = if rng.below(4) > 0 {
    random_format(edit rng, with_rankings: true)
  } else {
    groups_into_groups(8)
  }

  tournament = compile(format.text)
  for _ in 0..10 {
    play_some_draws(edit rng, format, work_out(format, season), edit season)
    for at in 0..season.ties.size {
      var slipped = copy season
      edit team = slipped.ties[at].order[rng.below(season.ties[at].order.size)]
      other = format.teams[rng.below(format.teams.size)]
      team = if other == team or rng.below(2) == 0 { "{team}x" } else { other }

      var lines = slipped.lines()
      rng.shuffle(edit lines)
      message = refusal(tournament, lines)
      expect lines[message.line - 1] == slipped.ties[at].line()
      expect message.text == slipped.ties[at].complaint(format)
    }
  }
}

test "of several lines that settle nothing, a ranking's is the last to be blamed" (seed: u32) {
  var rng = random.new(seed), season = Season {}
  format = random_format(edit rng, with_rankings: true)
  tournament = compile(format.text)
  for _ in 0..10 {
    known = work_out(format, season)
    if rng.choice(known.open_ties) is some(open) {
      spare = List.filled_by(1 + rng.below(4), _ => mistyped(edit rng, format, open))
      var lines = season.lines() + spare.map(tie => tie.line())
      rng.shuffle(edit lines)
      in_order = lines.flat_map(line => spare.filter(tie => tie.line() == line))
      blamed = in_order.first_where(tie => not tie.names_ranking(format)) else in_order[0]
      message = refusal(tournament, lines)
      expect lines.find(blamed.line()) == message.line - 1
      expect message.text == blamed.complaint(format)
    }

    play_some_draws(edit rng, format, known, edit season)
  }
}
