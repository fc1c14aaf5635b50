// Invents formats, plays them to the end with random scores, and checks the rules in NOTES.md on
// the teams that really meet.
import random
import ./compiler { Tournament, compile }
import ./progress { Progress }
import ./report
import ./results

fn team_line(count: Size) -> Text {
  "teams: {List.filled_by(count, seed => "T{seed + 1}").join(", ")}\n"
}

fn is_team(name: Str) -> Bool { name.starts_with("T") }

fn random_entry(edit rng: random.Rng, stages: [Text]) -> Text {
  stage = rng.choice(stages) else return "all teams"
  number = 1 + rng.below(4)
  match rng.below(10) {
    0 => "seed {number}"
    1 => "{number}th to last in {stage}"
    2 => "1st to {number}th in {stage}"
    3 => "winners of {stage}"
    4 => "losers of {stage}"
    5 => "round 1 losers of {stage}"
    6 => "semifinal losers of {stage}"
    7 => "round {number} winners of {stage}"
    else => "{number}th in {stage}"
  }
}

const kinds: List<Text> = [
  "round robin", "double round robin", "knockout", "placement", "playoff", "game",
]

// Tries stages at random, and keeps whichever the compiler accepts.
fn random_format(edit rng: random.Rng) -> Text {
  var format = team_line(2 + rng.below(11)), stages = List<Text>()
  for attempt in 0..16 {
    // The first stage takes all the teams, so it mustn't be a single game.
    kind = rng.below(if attempt == 0 { kinds.size - 1 } else { kinds.size })
    names = List.filled_by(1 + rng.below(3) / 2, at => "{kinds[kind]} #{attempt}.{at}")
    after = if rng.below(4) == 0 and rng.choice(stages) is some(stage) {
      " after {stage}"
    } else {
      ""
    }

    entries =
      List.filled_by(1 + rng.below(min(3, attempt + 1)), _ => random_entry(edit rng, stages))
    longer = "{format}{names.join(", ")} = {kinds[kind]}{after}: {entries.join(", ")}\n"
    _ = compile(longer) catch _ { continue }
    format = longer
    stages += names
  }

  format
}

data Meeting { round: Int, label: Text, teams: List<Text>, loser: Text? }

// Reports the results a round at a time, and settles ties in the way that the page suggests.
fn play(edit rng: random.Rng, tournament: Tournament) -> (List<Meeting>, Progress) {
  var file = "", meetings = List<Meeting>(), known = Progress.before_kickoff(tournament)
  for round in tournament.schedule.games.chunks_by(game => game.round) {
    for game in round {
      (home, away) = (known.name(game.home), known.name(game.away))
      (home_goals, away_goals) = (rng.below(2), rng.below(2))
      shootout = if game.needs_winner and home_goals == away_goals {
        ", 2-3 on penalties"
      } else {
        ""
      }

      file += "{meetings.size + 1}: {home} {home_goals}-{away_goals} {away}{shootout}\n"
      loser: Text? = if not game.needs_winner {
        none
      } else if home_goals > away_goals {
        away
      } else {
        home
      }

      meetings.push(Meeting { round: game.round, label: game.label, teams: [home, away], loser })
    }

    page = report.page(tournament, progress.apply(tournament, results.parse(file)))
    for line in page.lines() {
      if line.trim().starts_with("tie in ") { file += "{line}\n" }
    }

    known = progress.apply(tournament, results.parse(file))
  }

  (meetings, known)
}

fn check_rules(tournament: Tournament, meetings: [Meeting]) {
  var busy = Set<(Int, Text)>()
  for at, meeting in meetings {
    // Earlier rounds settled both teams, and neither has another game in this round.
    for team in meeting.teams { expect is_team(team) and busy.add((meeting.round, team)) }

    // No round is empty.
    expect meeting.round <= if at == 0 { 0 } else { meetings[at - 1].round + 1 }

    // Whoever plays as the loser of a game did lose it, and whoever plays as its winner didn't.
    game = tournament.schedule.games[at]
    for side, slot in [game.home, game.away] {
      placeholder = tournament.names.placeholder(slot)
      (role, some(label)) = placeholder.cut_text(" of ") else continue
      expect meetings[..at].any(
        earlier => earlier.label == label
          and earlier.teams.has(meeting.teams[side])
          and (earlier.loser == meeting.teams[side]) == (role == "loser")
      )
    }
  }

  for label, games in meetings.group_by(meeting => meeting.label) {
    if not label.contains("round robin") { continue }
    legs = if label.starts_with("double") { 2 } else { 1 }
    members = Set.of(games.flat_map(game => game.teams)).keys()
    for at, one in members {
      for other in members[..at] {
        expect games.count(game => game.teams.has(one) and game.teams.has(other)) == legs
      }
    }
  }
}

test "any format that compiles can be played by the rules" (seed: u32) {
  var rng = random.new(seed)
  tournament = compile(random_format(edit rng))
  check_rules(tournament, play(edit rng, tournament).0)
}

test "the random formats pass plenty of teams between stages" {
  var rng = random.new(1), later_games = 0
  for _ in 0..20 {
    games = compile(random_format(edit rng)).schedule.games
    later_games += games.count(game => not game.label.contains("#0."))
  }

  expect later_games > 100
}

const double_elimination: [u8] = embed "../examples/double-elimination.txt"

test "in the double elimination, all but the finalists go out with two defeats" (seed: u32) {
  var rng = random.new(seed)
  count = 5 + rng.below(4)
  example = double_elimination.utf8_lossy()
  tournament = compile(
    team_line(count) + example.lines().filter(line => not line.starts_with("teams:")).join("\n")
  )
  (meetings, known) = play(edit rng, tournament)
  check_rules(tournament, meetings)

  order = tournament.places.flat_map(tier => tier.map(slot => known.name(slot)))
  expect order.size == count and Set.of(order).size == count
  for team in order[2..] { expect meetings.count(meeting => meeting.loser == team) == 2 }
}
