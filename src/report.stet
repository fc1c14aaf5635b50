// The page that's printed.
import unicode { Align }
import ./compiler { Tournament }
import ./layout { Game, Tier }
import ./names { Names }
import ./progress { Group, Progress }
import ./standings { Row }
import ./words { ordinal }

pub fn page(tournament: Tournament, progress: Progress) -> Text {
  var sections = List<Text>()
  if tournament.title is some(title) { sections.push("{title}\n") }
  sections += rounds(tournament, progress)
  for contest, name in tournament.names.contests {
    if progress.groups.get(contest) is some(group) and not group.played.is_empty() {
      sections.push(group_table(name.text, group, progress))
    }
  }

  bands = tournament.names.contests.keys().filter(contest => progress.bands.has(contest))
  for ranking in bands.chunks_by(band => tournament.names.contests[band].text) {
    sections.push(ranking_table(tournament.names, ranking, progress))
  }

  if not tournament.places.is_empty() { sections.push(final_places(tournament.places, progress)) }
  sections.join("\n")
}

// One section for each round. They're formatted as one table, so that their columns line up.
fn rounds(tournament: Tournament, progress: Progress) -> List<Text> {
  games = tournament.schedule.games
  has_fields = tournament.fields is not none
  var rows = List<List<Text>>()
  rows.reserve(games.size)
  for round in games.chunks_by(game => game.round) {
    for at, game in round {
      field: Int? = if has_fields { at + 1 } else { none }
      rows.push(fixture(rows.size + 1, field, game, progress))
    }
  }

  alignments: List<Align> = if has_fields {
    [:right, :left, :left, :right]  // the number, the field, the label and the home team
  } else {
    [:right, :left, :right]
  }

  var sections = List<Text>()
  for at, line in unicode.format_table(rows, alignments).lines() {
    round = games[at].round
    if at == 0 or games[at - 1].round != round { sections.push("Round {round + 1}\n") }
    sections[sections.size - 1].add("  {line}\n")
  }

  sections
}

fn fixture(number: Size, field: Int?, game: Game, progress: Progress) -> List<Text> {
  result = progress.results.get(number)
  score = match result {
    some(scores) => "{scores.goals}"
    none if progress.results.is_empty() => "v"
    none => " v"  // under the scores' dashes
  }

  (home, away) = (progress.name(game.home), progress.name(game.away))
  var cells: List<Text> = match field {
    some(position) => ["{number}", "Field {position}", game.label, home, score, away]
    none => ["{number}", game.label, home, score, away]
  }

  if result?.penalties is some(kicks) { cells.push("{kicks} on penalties") }
  cells
}

// Teams that are level, and the best of the places that they share.
data Level<T> { top: Int, teams: [T] }

fn numbered<T>(tiers: [List<T>], places_above: Int = 0) -> List<Level<T>> {
  var levels = List<Level<T>>(), top = places_above + 1
  for teams in tiers {
    levels.push(Level { top, teams })
    top += teams.size
  }

  levels
}

// A row for each team, which `cells` makes from its printed place.
fn placed_rows<T>(levels: [Level<T>], cells: fn(Str, T) -> List<Text>) -> List<List<Text>> {
  var rows = List<List<Text>>()
  for level in levels {
    place = if level.teams.size > 1 { "{ordinal(level.top)}=" } else { ordinal(level.top) }
    for team in level.teams { rows.push(cells(place, team)) }
  }

  rows
}

fn advice_on_ties(name: Str, levels: [Level<Row>], progress: Progress) -> Text {
  var advice = ""
  for level in levels {
    if level.teams.size < 2 { continue }
    teams = level.teams.map(row => progress.name(row.entrant))
    advice.add(
      "  To settle {ordinal(level.top)} place, add this to the results, best team first:\n"
    )
    advice.add("    tie in {name}: {teams.join(", ")}\n")
  }

  advice
}

// Each figure is aligned right, under its heading. The columns before the figures have no headings.
fn standings_table(text_columns: Size, figures: [Str], take rows: List<List<Text>>) -> Text {
  headings = List.filled(text_columns, "") + figures
  rows.insert(0, headings.map(heading => copy heading))
  alignments = List.filled(text_columns, Align.left) + List.filled(figures.size, Align.right)
  indented(unicode.format_table(rows, alignments))
}

fn group_table(name: Str, group: Group, progress: Progress) -> Text {
  levels = numbered(group.tiers)
  rows = placed_rows(levels, (place, row) => [
    place,
    progress.name(row.entrant),
    "{row.played()}",
    "{row.won}",
    "{row.drawn}",
    "{row.lost}",
    "{row.scored}",
    "{row.conceded}",
    signed(row.goal_difference()),
    "{row.points()}",
  ])
  grid = standings_table(2, ["P", "W", "D", "L", "GF", "GA", "GD", "Pts"], rows)
  if group.games_left > 0 {
    return "{name} ({group.games_left.with_noun("game", "games")} left)\n{grid}"
  }

  "{name}\n{grid}{advice_on_ties(name, levels, progress)}"
}

// `bands` are those of one ranking whose teams are known.
fn ranking_table(names: Names, bands: [Size], progress: Progress) -> Text {
  name = names.contests[bands[0]].text
  levels =
    bands.flat_map(band => numbered(progress.bands[band].tiers, names.contests[band].places_above))
  rows = placed_rows(levels, (place, row) => [
    place,
    progress.name(row.entrant),
    names.placeholder(row.entrant),
    "{row.played()}",
    "{row.scored}",
    signed(row.goal_difference()),
    "{row.points()}",
    per_game(row.points(), row.played()),
  ])
  grid = standings_table(3, ["P", "GF", "GD", "Pts", "PPG"], rows)
  "{name}\n{grid}{advice_on_ties(name, levels, progress)}"
}

// To two decimals, with halves rounded up.
fn per_game(points: Int, games: Int) -> Text {
  hundredths = (200 * points + games) / (2 * games)
  "{hundredths / 100}.{(hundredths % 100).zero_pad(2)}"
}

fn signed(number: Int) -> Text {
  if number > 0 { "+{number}" } else { "{number}" }
}

fn final_places(tiers: [Tier], progress: Progress) -> Text {
  rows = placed_rows(numbered(tiers), (place, slot) => [place, progress.name(slot)])
  "Final places\n{indented(unicode.format_table(rows, []))}"
}

fn indented(text: Str) -> Text { text.lines().map(line => "  {line}\n").join("") }
