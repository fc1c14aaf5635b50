// Edits a results file at random, as a league's secretary might: results arrive in any order, and
// some are wrong, corrected or taken back. After each edit, the page has to be the plain model's.
import random
import ./compiler { Tournament }
import ./format_model { Format, Line, Pick }
import ./helpers { compiled }
import ./progress
import ./random_formats { random_format, several_of_each_kind }
import ./random_seasons { meddle, play_some, play_some_draws, refusal }
import ./report
import ./results
import ./season_model { Known, Report, Season, Tie, work_out }

fn printed(tournament: Tournament, lines: [Text]) -> List<Text>? {
  known = progress.apply(tournament, results.parse(lines.join("\n"))) catch _ { return none }
  report.page(tournament, known)
    .lines()
    .filter(line => not line.is_blank())
    .map(line => line.words().list().join(" "))
}

// Returns what's known at the end.
fn check_season(edit rng: random.Rng, with_rankings: Bool = false, fields: Int? = none) -> Known {
  var format = random_format(edit rng, with_rankings)
  if fields is some(count) { format = format.with_fields(count) }
  last = format.stages[rng.below(format.stages.size)]
  tournament = compiled("{format.text}places: all in {last.name}")
  var season = Season {}, known = work_out(format, season)
  for step in 0..20 {
    var edited = copy season
    if step % 2 == 0 or format.fixtures.is_empty() {
      play_some(edit rng, format, known, edit edited)
    } else {
      meddle(edit rng, format, known, edit edited)
    }

    var lines = edited.lines()
    rng.shuffle(edit lines)
    known = work_out(format, edited) catch _ {
      expect printed(tournament, lines) is none
      continue
    }

    expect printed(tournament, lines) == season_model.page(format, last.finish, known)
    season = edited
  }

  known
}

test "the page is the plain model's after each edit, and a bad edit is refused" (seed: u32) {
  var rng = random.new(seed)
  for with_rankings in several_of_each_kind(5) { _ = check_season(edit rng, with_rankings) }
}

test "the random seasons get far enough to fill in plenty of places" {
  var rng = random.new(1), filled = List<Text>()
  for _ in 0..30 { filled += check_season(edit rng).teams.keys() }
  expect filled.count(place => place.starts_with("2nd in")) >= 10
  expect filled.count(place => place.starts_with("loser of")) >= 20
}

test "the random seasons fill in plenty of rankings' places" {
  var rng = random.new(1), filled = List<Text>()
  for _ in 0..30 {
    filled += check_season(edit rng, with_rankings: true).teams.keys()
  }

  expect filled.count(place => place.starts_with("4th in ranking")) >= 20
}

test "the page is the plain model's with fields too" (seed: u32, with_rankings: Bool) {
  var rng = random.new(seed)
  fields = 1 + rng.below(4)
  _ = check_season(edit rng, with_rankings, fields)
}

// The mistake, or the page without its rounds and fields.
fn apart_from_when_and_where(tournament: Tournament, lines: [Text]) -> List<Text> {
  page = printed(tournament, lines) else return ["{refusal(tournament, lines)}"]
  page.filter(line => not line.starts_with("Round ")).map(line => {
    var words = line.words().list()
    if words is [_, "Field", _, ..] { words.remove_range(1, 3) }
    words.join(" ")
  })
}

test "fields change only when and where games are played" (seed: u32, with_rankings: Bool) {
  var rng = random.new(seed), season = Season {}
  format = random_format(edit rng, with_rankings)
  text = "{format.text}places: all in {format.stages[rng.below(format.stages.size)].name}\n"
  (plain, fitted) = (compiled(text), compiled("{text}fields: {1 + rng.below(4)}"))
  expect fitted.notes == plain.notes
  for _ in 0..6 {
    known = work_out(format, season)
    play_some(edit rng, format, known, edit season)
    var meddled = copy season
    if not format.fixtures.is_empty() { meddle(edit rng, format, known, edit meddled) }
    for lines in [season.lines(), meddled.lines()] {
      expect apart_from_when_and_where(fitted, lines) == apart_from_when_and_where(plain, lines)
    }
  }
}

test "no later result or tie line changes a name that has filled in" (seed: u32) {
  var rng = random.new(seed), season = Season {}
  format = random_format(edit rng, with_rankings: true)
  tournament = compiled(format.text)
  var known = work_out(format, season), named = progress.Progress.before_kickoff(tournament).holders
  for _ in 0..12 {
    play_some_draws(edit rng, format, known, edit season)
    known = work_out(format, season)
    expect printed(tournament, season.lines()) == season_model.page(format, [], known)

    holders = progress.apply(tournament, results.parse(season.lines().join("\n"))).holders
    for slot, team in named { expect holders.get(slot) == team }
    named = holders
  }
}

// Random scores seldom leave three teams level above a fourth.
test "every way that a group of four can go by single goals, before and after its ties are settled" {
  four = Format(4)
  everyone = Pick { text: "all teams", entrants: four.teams }
  format = four.with_line(Line { names: ["A"], kind: "round robin", after: [], picks: [everyone] })
  places = format.stage("A").finish
  tournament = compiled("{format.text}places: all in A")
  for way in 0..3.pow(6) {
    var season = Season {}
    for at, game in format.fixtures {
      ending = way / 3.pow(at) % 3
      goals: List<Int> = [Int(ending == 0), Int(ending == 1)]
      season.reports.push(Report { number: at + 1, teams: [game.home, game.away], goals })
    }

    for _ in 0..2 {
      known = work_out(format, season)
      expect printed(tournament, season.lines()) == season_model.page(format, places, known)
      season.ties = known.open_ties.map(tie => Tie { ..tie, order: tie.order.reversed() })
    }
  }
}
