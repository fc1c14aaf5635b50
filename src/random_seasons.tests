// Invents results for a format, and slips in them, for seasons.tests and blame.tests.
import random
import ./compiler { Tournament }
import ./format_model { Format }
import ./progress
import ./results
import ./season_model { Known, Report, Season, Tie }
import ./source { Message }

// Low scores make plenty of ties.
pub fn random_report(edit rng: random.Rng, format: Format, known: Known, at: Size) -> Report {
  game = format.fixtures[at]
  goals: List<Int> = [rng.below(5) / 2, rng.below(5) / 2]
  needs_kicks = goals[0] == goals[1] and not format.stage(game.stage).is_group
  report = Report {
    number: at + 1,
    teams: [known.name(game.home), known.name(game.away)],
    goals,
    kicks: if needs_kicks { rng.sample([2, 3, 4], 2) } else { [] },
  }

  if rng.below(2) == 0 { report } else { report.flipped() }
}

// Reports some of the games whose teams are known, and settles some of the ties.
pub fn play_some(edit rng: random.Rng, format: Format, known: Known, edit season: Season) {
  for at, game in format.fixtures {
    is_ready = known.teams.has(game.home) and known.teams.has(game.away)
    if is_ready and not known.reports.has(at + 1) and rng.below(4) > 0 {
      season.reports.push(random_report(edit rng, format, known, at))
    }
  }

  for tie in known.open_ties {
    if rng.below(2) == 0 {
      season.ties.push(Tie { ..tie, order: rng.sample(tie.order, tie.order.size) })
    }
  }
}

// Most group games are drawn, so that a group or a ranking often has several ties.
pub fn play_some_draws(edit rng: random.Rng, format: Format, known: Known, edit season: Season) {
  earlier = season.reports.size
  play_some(edit rng, format, known, edit season)
  for edit report in season.reports[earlier..] {
    is_group = format.stage(format.fixtures[report.number - 1].stage).is_group
    if is_group and rng.below(6) > 0 { report.goals = [0, 0] }
  }
}

// Makes a change that may or may not fit the other results.
pub fn meddle(edit rng: random.Rng, format: Format, known: Known, edit season: Season) {
  at = rng.below(format.fixtures.size)
  var report = random_report(edit rng, format, known, at)
  season.reports.retain(each => each.number != report.number)
  match rng.below(7) {
    0 => return
    1 => report.teams[rng.below(2)] = format.teams[rng.below(format.teams.size)]
    2 => report.kicks = if report.kicks.is_empty() { [3, 2] } else { [] }
    3 => report.kicks = [3, 3]
    4 => report.number = 1 + rng.below(format.fixtures.size + 1)
    5 => season.ties.push(Tie { group: format.fixtures[at].stage, order: report.teams })
    else => {}
  }

  season.reports.push(report)
}

pub fn refusal(tournament: Tournament, lines: [Text]) -> Message {
  _ = progress.apply(tournament, results.parse(lines.join("\n"))) catch e { return e }
  panic("a bad results file was accepted")
}
