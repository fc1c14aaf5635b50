// A slow, plain version of filling in results and printing the page, written from README.md. It
// shares no code with the program.
import ./format_model { Contest, Format, Refused, nth }

// `goals` and `kicks` are in the order of `teams`.
pub data Report { number: Int, teams: List<Text>, goals: List<Int>, kicks: List<Int> = [] }
pub data Tie { group: Text, order: List<Text> }
pub data Season { reports: List<Report> = [], ties: List<Tie> = [] }

pub fn Season.lines(self) -> List<Text> {
  @reports.map(each => "{each.number}: {each.text(", ")}")
    + @ties.map(tie => "tie in {tie.group}: {tie.order.join(", ")}")
}

fn Report.text(self, before_kicks: Str) -> Text {
  shootout = if @kicks is [a, b] { "{before_kicks}{a}-{b} on penalties" } else { "" }
  "{@teams[0]} {@goals[0]}-{@goals[1]} {@teams[1]}{shootout}"
}

pub fn Report.flipped(self) -> Report {
  Report { ..self, teams: @teams.reversed(), goals: @goals.reversed(), kicks: @kicks.reversed() }
}

// All that a season's results settle.
pub data Known {
  teams: Map<Text, Text>,             // by placeholder
  reports: Map<Int, Report> = Map(),  // by number, with the home team first
  tables: List<Text> = [],
  open_ties: List<Tie> = [],
  group_games: Map<Text, List<Report>> = Map(),  // by each of the group's places
}

pub fn Known.name(self, placeholder: Text) -> Text { @teams.get(placeholder) else placeholder }

data Ranking { rows: List<Text> = [], advice: List<Text> = [] }

pub fn work_out(format: Format, season: Season) -> Known {
  var known = Known { teams: Map.of(format.teams, team => (team, team)) }, ties = copy season.ties
  var rankings = Map<Text, Ranking>()
  for contest in format.contests {
    if contest.is_ranking and contest.entrants.all(entrant => known.teams.has(entrant)) {
      edit ranking = rankings.get_or_insert(contest.label, Ranking {})
      known.add_to_ranking(contest, edit ranking, edit ties)
    }

    var played = List<Report>(), games_left = 0
    for at, game in format.fixtures {
      if game.label != contest.label { continue }
      report = season.reports.first_where(each => each.number == at + 1) else {
        games_left += 1
        continue
      }

      sides =
        [game.home, game.away].filter_map(side => known.teams.get(side).map(team => copy team))
      if report.teams.sorted() != sides.sorted() { fail Refused { phrase: "the teams" } }
      needs_kicks = not contest.is_group and report.goals[0] == report.goals[1]
      if Set.of(report.kicks).size != (if needs_kicks { 2 } else { 0 }) {
        fail Refused { phrase: "the penalties" }
      }

      known.reports[at + 1] = if report.teams == sides { report } else { report.flipped() }
      played.push(report)
    }

    if played.is_empty() { continue }
    if contest.is_group {
      known.add_table(contest, played, games_left, edit ties)
    } else {
      Report { teams, goals, kicks, .. } = played[0]
      winner = Int(goals + kicks < goals.reversed() + kicks.reversed())
      known.teams[contest.places[0]] = teams[winner]
      known.teams[contest.places[1]] = teams[1 - winner]
    }
  }

  for name, table in rankings {
    known.tables += [name, "P GF GD Pts PPG"]
    known.tables += table.rows + table.advice
  }

  if known.reports.size < season.reports.size { fail Refused { phrase: "a spare result" } }
  if not ties.is_empty() { fail Refused { phrase: "a spare tie" } }
  known
}

fn Known.add_table(
  edit self,
  group: Contest,
  played: [Report],
  games_left: Size,
  edit ties: List<Tie>,
) {
  var order = List<List<Text>>(), advice = List<Text>()
  for level in ranked(group.entrants.map(entrant => @name(entrant)), played) {
    if level.size == 1 or games_left > 0 {
      order.push(level)
    } else if ties.find_where(
      tie => tie.group == group.label and tie.order.sorted() == level.sorted()
    ) is some(at) {
      order += ties.remove(at).order.map(team => [copy team])
    } else {
      place = nth(order.sum(each => each.size) + 1)
      advice.push("To settle {place} place, add this to the results, best team first:")
      advice.push("tie in {group.label}: {level.join(", ")}")
      @open_ties.push(Tie { group: group.label, order: level })
      order.push(level)
    }
  }

  status = if games_left == 0 { "" } else { " ({games_left.with_noun("game", "games")} left)" }
  @tables += ["{group.label}{status}", "P W D L GF GA GD Pts"]
  for (above, place, team) in numbered(order) {
    @tables.push("{place} {team} {columns(team, played)}")
    if games_left == 0 and not place.ends_with("=") { @teams[group.places[above]] = team }
  }

  @tables += advice
  for place in group.places { @group_games[place] = played }
}

fn Known.add_to_ranking(edit self, part: Contest, edit ranking: Ranking, edit ties: List<Tie>) {
  records = Map.of(part.entrants, place => (place, per_game(@name(place), @group_games[place])))
  var places = part.places.reversed()
  for record in Set.of(records.values()).keys().sorted().reversed() {
    var level = part.entrants.filter(place => records[place] == record), is_open = level.size > 1
    teams = level.map(place => @name(place))
    top = "{places[places.size - 1].cut(' ').0}"
    line = ties.find_where(tie => tie.group == part.label and tie.order.sorted() == teams.sorted())
    if is_open and line is some(at) {
      order = ties.remove(at).order
      level = order.flat_map(team => level.filter(place => @name(place) == team))
      is_open = false
    } else if is_open {
      ranking.advice.push("To settle {top} place, add this to the results, best team first:")
      ranking.advice.push("tie in {part.label}: {teams.join(", ")}")
      @open_ties.push(Tie { group: part.label, order: teams })
    }

    for entrant in level {
      (team, played) = (@name(entrant), copy @group_games[entrant])
      place = places.pop() else panic("too few places")
      if not is_open { @teams[place] = team }
      printed = if is_open { "{top}=" } else { "{place.cut(' ').0}" }
      ranking.rows.push("{printed} {team} {entrant} {ranking_columns(team, played)}")
    }
  }
}

// Any number of games that a team has in a group of up to twelve divides this.
const common_multiple = 55_440

// What a team would have after `common_multiple` games, at the same rate.
fn per_game(team: Text, played: [Report]) -> List<Int> {
  (points, difference, scored) = merit(team, played)
  games = scores(team, played).size
  expect common_multiple % games == 0
  [points, difference, scored].map(total => total * (common_multiple / games))
}

fn ranking_columns(team: Text, played: [Report]) -> Text {
  (points, difference, scored) = merit(team, played)
  games = scores(team, played).size
  digits = ((1000 * points / games + 5) / 10).zero_pad(3)
  plus = if difference > 0 { "+" } else { "" }
  "{games} {scored} {plus}{difference} {points} {digits[..1]}.{digits[1..]}"
}

// Each team, with the number who are above it and its printed place.
fn numbered(order: [List<Text>]) -> List<(Int, Text, Text)> {
  var rows = List<(Int, Text, Text)>()
  for level in order {
    above = rows.size
    rows += level.map(
      team => (above, "{nth(above + 1)}{if level.size > 1 { "=" } else { "" }}", team)
    )
  }

  rows
}

// The goals for and against a team, in each of its games.
fn scores(team: Text, played: [Report]) -> List<(Int, Int)> {
  (played + played.map(report => report.flipped()))
    .filter(report => report.teams[0] == team)
    .map(report => (report.goals[0], report.goals[1]))
}

fn merit(team: Text, played: [Report]) -> (Int, Int, Int) {
  games = scores(team, played)
  points = games.sum(((own, other)) => if own > other { 3 } else { Int(own == other) })
  (points, games.sum(((own, other)) => own - other), games.sum(game => game.0))
}

fn columns(team: Text, played: [Report]) -> Text {
  games = scores(team, played)
  (points, difference, scored) = merit(team, played)
  record = [1, 0, -1].map(sign => "{games.count(((own, other)) => (own - other).sign() == sign)}")
  plus = if difference > 0 { "+" } else { "" }
  "{games.size} {record.join(" ")} {scored} {scored - difference} {plus}{difference} {points}"
}

fn ranked(teams: [Text], played: [Report]) -> List<List<Text>> {
  among_them = played.filter(report => report.teams.all(team => teams.has(team)))
  merits = Set.of(teams.map(team => merit(team, among_them))).keys().sorted().reversed()
  if merits.size == 1 { return [teams] }
  merits.flat_map(each => ranked(teams.filter(team => merit(team, among_them) == each), played))
}

// The page's lines, with one space between words. `places` is the final order.
pub fn page(format: Format, places: [List<Text>], known: Known) -> List<Text> {
  var lines = List<Text>()
  for at, game in format.fixtures {
    lines.push_unique("Round {game.round + 1}")
    teams =
      known.reports.get(at + 1)?.text(" ") else "{known.name(game.home)} v {known.name(game.away)}"
    field = format.fixtures[..at + 1].count(each => each.round == game.round)
    column = if format.has_fields { "Field {field} " } else { "" }
    lines.push("{at + 1} {column}{game.label} {teams}")
  }

  lines += known.tables
  if not places.is_empty() { lines.push("Final places") }
  lines + numbered(places).map(((_, place, team)) => "{place} {known.name(team)}")
}
