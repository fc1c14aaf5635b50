// Which line is reported when a result comes too early, or a `tie in` line settles nothing. The
// examples come first, and then random seasons.
import random
import server/scenarios { CommandResult }
import ./format_model { Format, Line, Pick, Wait }
import ./helpers { all_but_b, all_groups, compiled, four_ranked, mistake, pool, ranked }
import ./main { run_with, with_tool }
import ./random_formats { random_format, several_of_each_kind }
import ./random_seasons { play_some_draws, random_report, refusal }
import ./season_model { Known, Season, Tie, work_out }

const pool_and_final = pool + "Final = game: 1st in Pool, Bears\n"

test "a mistyped tie line is the mistake, and not the result that depends on it" {
  expect mistake(
    pool_and_final,
    "1: Lions 1-1 Tigers\ntie in Pool: Lions, Tigres\n2: Lions 1-0 Bears",
  ) == "2: no finished group called \"Pool\" has a tie between just these teams"
  expect mistake(
    pool_and_final,
    "2: Lions 1-0 Bears\n1: Lions 1-1 Tigers\ntie in Pol: Lions, Tigers",
  ) == "3: no finished group called \"Pol\" has a tie between just these teams"
}

test "a later group's tie line isn't blamed for an earlier group's open tie" {
  expect mistake(
    pool + "Gold = round robin: 1st in Pool, Bears",
    "1: Lions 1-1 Tigers\ntie in Gold: Bears, Lions\n2: Lions 0-0 Bears",
  ) == "3: game 2 can't have a result yet: 1st in Pool is tied, and needs a \"tie in Pool:\" line"
}

test "a game isn't a group, but a round robin that's too small to play is" {
  file = "1: Lions 1-1 Tigers\n2: Lions 1-0 Bears\n"
  expect mistake(pool_and_final, file + "tie in Final: Lions, Tigers").starts_with("3: no finished")
  solo = pool + "Solo = round robin: Bears\nFinal = game: 1st in Pool, 1st in Solo"
  expect mistake(solo, file + "tie in Solo: Lions, Tigers").starts_with("2: game 2 can't")
}

test "a line that settles one of a group's ties isn't blamed for the other" {
  four = """
    teams: Lions, Tigers, Bears, Wolves
    Pool = round robin: all teams
    Final = game: 1st to 2nd in Pool
    Bronze = game: 3rd to 4th in Pool
    """
  file = """
    tie in Pool: Lions, Tigers
    1: Tigers 1-0 Bears
    2: Lions 1-0 Wolves
    3: Lions 1-0 Bears
    4: Tigers 1-0 Wolves
    5: Lions 0-0 Tigers
    6: Bears 0-0 Wolves
    7: Lions 2-0 Tigers
    8: Bears 2-1 Wolves
    """
  expect mistake(four, file)
    == "9: game 8 can't have a result yet: 3rd in Pool is tied, and needs a \"tie in Pool:\" line"

  // A second line for the same tie settles nothing.
  expect mistake(four, file + "\ntie in Pool: Lions, Tigers").starts_with("10: no finished group")
}

test "a ranking's open tie is reported as a group's is" {
  early = all_groups + "7: Lions 2-0 Tigers\n"
  expect mistake(ranked, early + each("", "tie in A: Otters, Owl"))
    == "6: game 7 can't have a result yet: "
      + "2nd in Overall is tied, and needs a \"tie in Overall:\" line"
  expect mistake(ranked, early + "tie in OVERALL: Lions, Tigres\ntie in All: Lions, Tigers")
    .starts_with("7: the ranking \"OVERALL\" has no tie")
  expect mistake(ranked, early + "tie in Overall: Lions, Tigres")
    .starts_with("7: the ranking \"Overall\" has no tie")
  expect mistake(ranked, early + "tie in All: Lions, Tigers")
    .starts_with("7: no finished group called")
}

test "a group's tie that holds up a result through a ranking is reported as that group's" {
  early = all_groups + "6: Wolves 2-0 Otters\n"
  for_overall = each("\n", "tie in Overall: Tigers, Lions\n", "tie in Overall: Otters, Owls\n")
  expect mistake(ranked, early + for_overall)
    == "6: game 6 can't have a result yet: 2nd in A is tied, and needs a \"tie in A:\" line"
  expect mistake(ranked, early + for_overall + "tie in A: Otters, Owl")
    == "8: no finished group called \"A\" has a tie between just these teams"
}

test "a tie for a group place that a result doesn't wait for isn't blamed" {
  expect mistake(ranked, all_but_b + "7: Lions 2-0 Tigers\ntie in A: Otters, Owl")
    == "5: game 7 can't have a result yet: the results don't yet say who is 2nd in Overall"
}

test "a ranking's good tie line isn't blamed for a group's typo" with scenarios {
  scores = """
    1: Lions 1-1 Wolves
    2: Tigers 1-1 Bears
    tie in Overall: Lions, Tigers
    tie in A: Lions, Wolfs
    tie in B: Tigers, Bears
    """
  stderr = "fixtures: scores:4: no finished group called \"A\" has a tie between just these teams\n"
  with_tool(() => {
    expect run_with(four_ranked, scores) == CommandResult { exit_code: 1, stderr }
  })
}

test "a ranking's tie line that settles nothing is told that it may be waiting" with scenarios {
  scores = """
    1: Lions 1-1 Wolves
    2: Tigers 1-1 Bears
    tie in Overall: Lions, Tigers
    tie in B: Tigers, Bears
    """
  stderr = "fixtures: scores:3: the ranking \"Overall\" has no tie between just these teams, "
    + "or still waits for a group's result or \"tie in\" line\n"
  with_tool(() => {
    expect run_with(four_ranked, scores) == CommandResult { exit_code: 1, stderr }
  })
}

test "a ranking's bad tie line is blamed for the result that it holds up, and a group's isn't"
    with scenarios {
  format = """
    teams: Lions, Tigers, Bears, Wolves
    A, B = round robin: all teams
    Overall = ranking: all in A, all in B
    Final = game: 1st to 2nd in Overall
    """
  scores = """
    1: Lions 1-0 Wolves
    2: Tigers 1-0 Bears
    tie in Overall: Lions, Tigres
    3: Lions 2-0 Tigers
    tie in B: Tigers, Bears
    """
  stderr = "fixtures: scores:3: the ranking \"Overall\" has no tie between just these teams, "
    + "or still waits for a group's result or \"tie in\" line\n"
  with_tool(() => {
    expect run_with(format, scores) == CommandResult { exit_code: 1, stderr }
  })
}

// A line that was meant for an open tie, but can't settle that or any other.
fn mistyped(edit rng: random.Rng, format: Format, take tie: Tie) -> Tie {
  match rng.below(8) {
    0 => tie.group += "x"
    1 => tie.order[0] += "x"
    2 => tie.order[0] = tie.order[1]
    3 => _ = tie.order.pop()
    4 => tie = Tie { group: tie.group.upper_ascii(), order: tie.order[1..] }
    else => tie = Tie {
      group: format.stages[rng.below(format.stages.size)].name,
      order: tie.order[..1],
    }
  }

  tie
}

// Adds a result for a game whose teams aren't both known, and some mistyped tie lines, to a good
// season. Returns the message.
fn check_blame(
  edit rng: random.Rng,
  format: Format,
  tournament: Tournament,
  season: Season,
  known: Known,
  at: Size,
) -> Text {
  game = format.fixtures[at]
  open_sides = [game.home, game.away].filter(side => not known.teams.has(side))
  awaited = open_sides.flat_map(side => {
    unknown = format.unranked(side).filter(place => not known.teams.has(place))
    if unknown.is_empty() { List.filled(1, side) } else { unknown }
  })

  tied_groups = known.open_ties
    .map(tie => tie.group)
    .filter(group => awaited.any(place => place.ends_with(" in {group}")))
  other_groups = format.stages
    .filter(stage => stage.name.contains("round robin") or stage.is_ranking)
    .map(stage => stage.name)
    .filter(name => not tied_groups.has(name))

  early = Season { reports: [random_report(edit rng, format, known, at)] }.lines()[0]
  var lines = season.lines() + [early], culprits = List<Text>()
  for _ in 0..rng.below(4) {
    tie = mistyped(edit rng, format, rng.choice(known.open_ties) else break)
    line = tie.line()
    lines.push(line)
    if not tied_groups.is_empty() and not other_groups.has(tie.group.lower_ascii()) {
      culprits.push(line)
    }
  }

  rng.shuffle(edit lines)
  message = refusal(tournament, lines)
  if lines.find_where(line => culprits.has(line)) is some(first) {
    on_its_own = refusal(tournament, season.lines() + [lines[first]])
    expect message == Message { line: first + 1, text: on_its_own.text }
  } else {
    expect lines[message.line - 1] == early
    expect message.text == refusal(tournament, season.lines() + [early]).text
  }

  message.text
}

// Two groups feed two more, which feed two knockouts. Few random formats depend so much on ties.
fn groups_into_groups(team_count: Size) -> Format {
  var format = Format(team_count)
  var picks: List<Pick> = [Pick { text: "all teams", entrants: format.teams }]
  for kind in ["round robin", "double round robin", "knockout"] {
    names: List<Text> = ["{kind} a", "{kind} b"]
    format = format.with_line(Line { names, kind, after: [], picks })
    picks = names.map(name => Pick {
      text: "all in {name}",
      entrants: format.stage(name).finish.flat_map(level => level),
      wait: Wait { stage: name, rounds: format.stage(name).length },
    })
  }

  format
}

fn check_early_results(edit rng: random.Rng, with_rankings: Bool = false) -> List<Text> {
  format = if with_rankings or rng.below(2) == 0 {
    random_format(edit rng, with_rankings)
  } else {
    groups_into_groups(3 + rng.below(7))
  }

  tournament = compiled(format.text)
  var season = Season {}, known = work_out(format, season), messages = List<Text>()
  for _ in 0..12 {
    play_some_draws(edit rng, format, known, edit season)
    known = work_out(format, season)
    if known.open_ties.is_empty() { continue }
    for at, game in format.fixtures {
      if known.teams.has(game.home) and known.teams.has(game.away) { continue }
      messages.push(check_blame(edit rng, format, tournament, season, known, at))
    }
  }

  messages
}

test "a result that a tie holds up is blamed on the first bad line that may be for it" (seed: u32) {
  var rng = random.new(seed)
  for with_rankings in several_of_each_kind(7) { _ = check_early_results(edit rng, with_rankings) }
}

test "the early results are often held up by a ranking's own tie" {
  var rng = random.new(1), messages = List<Text>()
  for _ in 0..30 {
    messages += check_early_results(edit rng, with_rankings: true)
  }

  // The first is a bad line that was meant for a ranking, even if it has misspelt that name.
  for phrase in ["\"ranking #", "needs a \"tie in ranking"] {
    expect messages.count(message => message.contains(phrase)) >= 20
  }
}

test "the early results get plenty of each message" {
  var rng = random.new(1), messages = List<Text>()
  for _ in 0..30 { messages += check_early_results(edit rng) }
  for phrase in ["no finished group", "is tied, and needs", "don't yet say"] {
    expect messages.count(message => message.contains(phrase)) >= 50
  }
}

fn Tie.line(self) -> Text { Season { ties: [self] }.lines()[0] }

fn Tie.names_ranking(self, format: Format) -> Bool {
  format.stages.any(stage => stage.is_ranking and stage.name == @group.lower_ascii())
}

fn Tie.complaint(self, format: Format) -> Text {
  if not @names_ranking(format) {
    return "no finished group called \"{@group}\" has a tie between just these teams"
  }

  "the ranking \"{@group}\" has no tie between just these teams, "
    + "or still waits for a group's result or \"tie in\" line"
}

// As the season goes on, other tie lines come to depend on each line, and then results do.
test "a tie line with a misspelt team is the mistake, wherever it stands" (seed: u32) {
  var rng = random.new(seed), season = Season {}
  format = if rng.below(4) > 0 {
    random_format(edit rng, with_rankings: true)
  } else {
    groups_into_groups(8)
  }

  tournament = compiled(format.text)
  for _ in 0..10 {
    play_some_draws(edit rng, format, work_out(format, season), edit season)
    for at in 0..season.ties.size {
      var slipped = copy season
      edit team = slipped.ties[at].order[rng.below(season.ties[at].order.size)]
      other = format.teams[rng.below(format.teams.size)]
      team = if other == team or rng.below(2) == 0 { "{team}x" } else { other }

      var lines = slipped.lines()
      rng.shuffle(edit lines)
      message = refusal(tournament, lines)
      expect lines[message.line - 1] == slipped.ties[at].line()
      expect message.text == slipped.ties[at].complaint(format)
    }
  }
}

test "of several lines that settle nothing, a ranking's is the last to be blamed" (seed: u32) {
  var rng = random.new(seed), season = Season {}
  format = random_format(edit rng, with_rankings: true)
  tournament = compiled(format.text)
  for _ in 0..10 {
    known = work_out(format, season)
    if rng.choice(known.open_ties) is some(open) {
      spare = List.filled_by(1 + rng.below(4), _ => mistyped(edit rng, format, open))
      var lines = season.lines() + spare.map(tie => tie.line())
      rng.shuffle(edit lines)
      in_order = lines.flat_map(line => spare.filter(tie => tie.line() == line))
      blamed = in_order.first_where(tie => not tie.names_ranking(format)) else in_order[0]
      message = refusal(tournament, lines)
      expect lines.find(blamed.line()) == message.line - 1
      expect message.text == blamed.complaint(format)
    }

    play_some_draws(edit rng, format, known, edit season)
  }
}
