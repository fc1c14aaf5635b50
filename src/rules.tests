// Invents formats, plays them to the end with random scores, and checks the rules in NOTES.md on
// the teams that really meet.
import random
import ./compiler { Tournament }
import ./format_model { Format, Line }
import ./helpers { compiled, located, mistake, teams }
import ./progress { Progress }
import ./random_formats {
  random_format, random_groups, random_line, random_pick, random_ranked_line, several_of_each_kind,
}
import ./report
import ./results

fn is_team(name: Str) -> Bool { name.starts_with("T") }

data Meeting { round: Int, label: Text, teams: List<Text>, loser: Text? }

// Reports the results a round at a time, and settles ties in the way that the page suggests.
fn play(edit rng: random.Rng, tournament: Tournament) -> (List<Meeting>, Progress) {
  var file = "", meetings = List<Meeting>(), known = Progress.before_kickoff(tournament)
  for round in tournament.schedule.games.chunks_by(game => game.round) {
    for game in round {
      (home, away) = (known.name(game.home), known.name(game.away))
      (home_goals, away_goals) = (rng.below(2), rng.below(2))
      shootout = if game.needs_winner and home_goals == away_goals {
        ", 2-3 on penalties"
      } else {
        ""
      }

      file += "{meetings.size + 1}: {home} {home_goals}-{away_goals} {away}{shootout}\n"
      loser: Text? = if not game.needs_winner {
        none
      } else if home_goals > away_goals {
        away
      } else {
        home
      }

      meetings.push(Meeting { round: game.round, label: game.label, teams: [home, away], loser })
    }

    // Settling a group's tie can bring one to light in a ranking.
    for _ in 0..2 {
      page = report.page(tournament, progress.apply(tournament, results.parse(file)))
      advice = page.lines().filter(line => line.trim().starts_with("tie in "))
      if advice.is_empty() { break }
      file += "{advice.join("\n")}\n"
    }

    known = progress.apply(tournament, results.parse(file))
  }

  (meetings, known)
}

fn check_rules(tournament: Tournament, meetings: [Meeting]) {
  var busy = Set<(Int, Text)>()
  for at, meeting in meetings {
    // Earlier rounds settled both teams, and neither has another game in this round.
    for team in meeting.teams { expect is_team(team) and busy.add((meeting.round, team)) }

    // No round is empty.
    expect meeting.round <= if at == 0 { 0 } else { meetings[at - 1].round + 1 }

    // Whoever plays as the loser of a game did lose it, and whoever plays as its winner didn't.
    game = tournament.schedule.games[at]
    for side, slot in [game.home, game.away] {
      placeholder = tournament.names.placeholder(slot)
      (role, some(label)) = placeholder.cut_text(" of ") else continue
      expect meetings[..at].any(
        earlier => earlier.label == label
          and earlier.teams.has(meeting.teams[side])
          and (earlier.loser == meeting.teams[side]) == (role == "loser")
      )
    }
  }

  for label, games in meetings.group_by(meeting => meeting.label) {
    if not label.contains("round robin") { continue }
    legs = if label.starts_with("double") { 2 } else { 1 }
    members = Set.of(games.flat_map(game => game.teams)).keys()
    for at, one in members {
      for other in members[..at] {
        expect games.count(game => game.teams.has(one) and game.teams.has(other)) == legs
      }
    }
  }
}

// Whenever a place is in the games of two stages, one's last round is before the other's first.
fn check_feeds(tournament: Tournament) {
  stages = tournament.schedule.games.group_by(game => stage_name(game.label)).values()
  for at, later in stages {
    places = Set.of(later.flat_map(game => [game.home, game.away]))
    for earlier in stages[..at] {
      if earlier.any(game => places.has(game.home) or places.has(game.away)) {
        expect earlier.all(game => game.round < later[0].round)
      }
    }
  }
}

// The "#2.0" of "knockout #2.0 semifinal 1".
fn stage_name(label: Str) -> Text {
  label.words().first_where(word => word.starts_with("#")) else panic("not a random stage")
}

test "any good format can be played by the rules" (seed: u32) {
  var rng = random.new(seed)
  for with_rankings in several_of_each_kind(11) {
    tournament = compiled(random_format(edit rng, with_rankings).text)
    check_feeds(tournament)
    check_rules(tournament, play(edit rng, tournament).0)
  }
}

// Adds the line to the format, or returns the phrase with which the model refuses it.
fn check_line(edit format: Format, line: Line) -> Text? {
  format = format.with_line(line) catch refused {
    longer = format.text + line.text()
    expect mistake(longer).starts_with("{longer.lines().size}: ")
    expect mistake(longer).contains(refused.phrase)
    return refused.phrase
  }

  check_fixtures(format)
  none
}

fn check_fixtures(format: Format) {
  tournament = compiled(format.text)
  called = tournament.names
  expect tournament.schedule.games.map(
    game => (game.round, game.label, called.placeholder(game.home), called.placeholder(game.away))
  ) == format.fixtures.map(game => (game.round, game.label, game.home, game.away))
}

test "the compiler gives the plain model's fixtures, and refuses just what it refuses" (seed: u32) {
  var rng = random.new(seed), format = Format(2 + rng.below(17))
  for _ in 0..24 { _ = check_line(edit format, random_line(edit rng, format)) }
}

// Returns the refusals.
fn check_ranked_lines(edit rng: random.Rng) -> List<Text> {
  var format = random_groups(edit rng), phrases = List<Text>()
  for _ in 0..16 {
    line = random_ranked_line(edit rng, format)
    if check_line(edit format, line) is some(phrase) { phrases.push(phrase) }
  }

  phrases
}

test "the compiler agrees with the plain model on formats with rankings" (seed: u32) {
  var rng = random.new(seed)
  _ = check_ranked_lines(edit rng)
}

test "the random lines with rankings make each kind of mistake" {
  var rng = random.new(1), phrases = List<Text>()
  for _ in 0..40 { phrases += check_ranked_lines(edit rng) }
  for kind in ["no group record", "is a ranking", "could be the same", "can't feed both"] {
    expect phrases.count(phrase => phrase.contains(kind)) >= 5
  }
}

test "the compiler fits the rounds to the fields as the plain model does" (
  seed: u32,
  with_rankings: Bool,
) {
  var rng = random.new(seed)
  format = random_format(edit rng, with_rankings)
  for fields in [1, 2, 3, 4, 5, 99] { check_fixtures(format.with_fields(fields)) }
  expect format.with_fields(99).fixtures == format.fixtures
}

test "any good format can be played by the rules on a few fields" (seed: u32, with_rankings: Bool) {
  var rng = random.new(seed)
  format = random_format(edit rng, with_rankings)
  fields = 1 + rng.below(4)
  tournament = compiled("fields: {fields}\n{format.text}")
  check_feeds(tournament)
  check_rules(tournament, play(edit rng, tournament).0)

  games = tournament.schedule.games
  expect games.group_by(game => game.round).values().all(round => round.size <= fields)
  for at, game in games { expect game.round >= format.fixtures[at].round }
}

test "a coach who follows the advice to wait gets past every clash" (seed: u32) {
  var rng = random.new(seed)
  format = random_format(edit rng)
  for _ in 0..4 {
    line = random_line(edit rng, format)
    entries = line.picks.map(pick => pick.text).join(", ")
    var message = mistake(format.text + line.text())

    // At worst, the line has to wait for every stage.
    for _ in format.stages {
      (_, some(advice)) = message.cut_text("If you mean it to, write ") else break
      message =
        mistake("{format.text}{line.names.join(", ")} = {advice.trim_chars("\"")} {entries}")
    }

    expect not message.contains("can't feed both") and not message.contains("both play in round")
    expect not message.contains("no stage") and not message.contains("isn't a kind")
  }
}

test "the random lines make each kind of mistake" {
  var rng = random.new(1), phrases = List<Text>()
  for _ in 0..20 {
    format = random_format(edit rng)
    for _ in 0..20 {
      _ = format.with_line(random_line(edit rng, format)) catch e { phrases.push(e.phrase) }
    }
  }

  for kind in [
    "listed twice", "could be the same", "both play in round", "can't feed both", "is one game",
    "doesn't put", "For all of them", "is a round robin",
  ] {
    expect phrases.any(phrase => phrase.contains(kind))
  }
}

test "the random formats pass plenty of teams between stages" {
  var rng = random.new(1), later_games = 0
  for _ in 0..20 {
    games = compiled(random_format(edit rng).text).schedule.games
    later_games += games.count(game => not game.label.contains("#0."))
  }

  expect later_games > 100
}

test "either every team ends up with a final place, or a note says how many do" (seed: u32) {
  var rng = random.new(seed)
  format = random_format(edit rng)
  without_places = compiled(format.text)
  expect notes_on_places(without_places).is_empty()

  (_, known) = play(edit rng, without_places)
  for _ in 0..12 {
    entries = List.filled_by(1 + rng.below(3), _ => random_pick(edit rng, format).text)
    tournament = compiled("{format.text}places: {entries.join(", ")}") catch _ { continue }
    (_, printed) = report.page(tournament, known).cut_text("Final places")
    placed = format.teams.count(team => (printed else "").words().has(team))
    if placed == format.teams.size {
      expect notes_on_places(tournament).is_empty()
    } else {
      line = format.text.lines().size + 1
      expect notes_on_places(tournament)
        == ["{line}: final places are given to {placed} of the {format.teams.size} teams"]
    }
  }
}

fn notes_on_places(tournament: Tournament) -> List<Text> {
  tournament.notes.filter(note => note.text.starts_with("final places")).map(located)
}

const double_elimination: [u8] = embed "../examples/double-elimination.txt"

test "in the double elimination, all but the finalists go out with two defeats" (seed: u32) {
  var rng = random.new(seed)
  count = 5 + rng.below(4)
  example = double_elimination.utf8_lossy()
  tournament = compiled(
    teams(count) + example.lines().filter(line => not line.starts_with("teams:")).join("\n")
  )
  (meetings, known) = play(edit rng, tournament)
  check_rules(tournament, meetings)

  order = tournament.places.flat_map(tier => tier.map(slot => known.name(slot)))
  expect order.size == count and Set.of(order).size == count
  for team in order[2..] { expect meetings.count(meeting => meeting.loser == team) == 2 }
}

const eleven_teams: [u8] = embed "../examples/eleven-teams.txt"

test "with eleven teams, the semifinalists are the group winners and a runner-up" (seed: u32) {
  var rng = random.new(seed)
  lines =
    eleven_teams.utf8_lossy().lines().filter(line => not line.starts_with("teams:")).join("\n")
  tournament = compiled(teams(11) + lines)
  expect tournament.notes.is_empty()
  (meetings, known) = play(edit rng, tournament)
  check_rules(tournament, meetings)

  semifinalists =
    meetings.filter(game => game.label.starts_with("Cup semi")).flat_map(game => game.teams)
  expect [0, 1, 2].all(group => semifinalists.has(known.name(:place(group, 0))))
  expect [0, 1, 2].any(group => semifinalists.has(known.name(:place(group, 1))))
}
