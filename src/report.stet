// The page that's printed.
import unicode
import ./compiler { Tournament }
import ./layout { Game, Tier }
import ./names { Names }
import ./progress { Group, Progress }
import ./standings { Row }
import ./words { ordinal }

pub fn page(tournament: Tournament, progress: Progress) -> Text {
  var sections = List<Text>()
  if tournament.title is some(title) { sections.push("{title}\n") }
  sections += rounds(tournament, progress)
  for contest, name in tournament.names.contests {
    if progress.groups.get(contest) is some(group) and not group.played.is_empty() {
      sections.push(group_table(name.text, group, progress))
    }
  }

  bands = tournament.names.contests.keys().filter(contest => progress.bands.has(contest))
  for ranking in bands.chunks_by(band => tournament.names.contests[band].text) {
    sections.push(ranking_table(tournament.names, ranking, progress))
  }

  if not tournament.places.is_empty() { sections.push(final_places(tournament.places, progress)) }
  sections.join("\n")
}

// One section for each round. They're formatted as one table, so that their columns line up.
fn rounds(tournament: Tournament, progress: Progress) -> List<Text> {
  games = tournament.schedule.games
  var rows = List.filled_by(games.size, at => fixture(at + 1, games[at], progress))
  var alignments: List<unicode.Align> = [:right, :left, :right]
  if tournament.fields is not none {
    alignments.insert(1, :left)
    for at, field in field_numbers(games) { rows[at].insert(1, "Field {field}") }
  }

  var sections = List<Text>()
  for at, line in unicode.format_table(rows, alignments).lines() {
    round = games[at].round
    if at == 0 or games[at - 1].round != round { sections.push("Round {round + 1}\n") }
    sections[sections.size - 1].add("  {line}\n")
  }

  sections
}

fn field_numbers(games: [Game]) -> List<Int> {
  games.chunks_by(game => game.round).flat_map(round => List.filled_by(round.size, at => at + 1))
}

fn fixture(number: Size, game: Game, progress: Progress) -> List<Text> {
  (home, away) = (progress.name(game.home), progress.name(game.away))
  result = progress.results.get(number) else {
    versus = if progress.results.is_empty() { "v" } else { " v" }  // under the scores' dashes
    return ["{number}", game.label, home, versus, away]
  }

  var cells: List<Text> = ["{number}", game.label, home, "{result.goals}", away]
  if result.penalties is some(kicks) { cells.push("{kicks} on penalties") }
  cells
}

fn group_table(name: Str, group: Group, progress: Progress) -> Text {
  var rows: List<List<Text>> = [["", "", "P", "W", "D", "L", "GF", "GA", "GD", "Pts"]]
  var ties = ""
  for tier in group.tiers {
    place = shared_place(rows.size, tier.size)
    for row in tier { rows.push(table_row(place, progress.name(row.entrant), row)) }
    if tier.size > 1 and group.games_left == 0 {
      ties.add(advice_to_settle(name, rows.size - tier.size, tier, progress))
    }
  }

  status = if group.games_left == 0 {
    ""
  } else {
    " ({group.games_left.with_noun("game", "games")} left)"
  }

  alignments = List.filled(2, unicode.Align.left) + List.filled(8, unicode.Align.right)
  "{name}{status}\n{indented(unicode.format_table(rows, alignments))}{ties}"
}

fn table_row(place: Str, team: Str, row: Row) -> List<Text> {
  var cells: List<Text> = [place, team]
  for count in [row.played(), row.won, row.drawn, row.lost, row.scored, row.conceded] {
    cells.push("{count}")
  }

  cells.push(signed(row.goal_difference()))
  cells.push("{row.points()}")
  cells
}

// `bands` are those of one ranking whose teams are known.
fn ranking_table(names: Names, bands: [Size], progress: Progress) -> Text {
  name = names.contests[bands[0]].text
  var rows: List<List<Text>> = [["", "", "", "P", "GF", "GD", "Pts", "PPG"]]
  var ties = ""
  for band in bands {
    var top = names.contests[band].places_above + 1
    for tier in progress.bands[band].tiers {
      for row in tier {
        rows.push([
          shared_place(top, tier.size),
          progress.name(row.entrant),
          names.placeholder(row.entrant),
          "{row.played()}",
          "{row.scored}",
          signed(row.goal_difference()),
          "{row.points()}",
          per_game(row.points(), row.played()),
        ])
      }

      if tier.size > 1 { ties.add(advice_to_settle(name, top, tier, progress)) }
      top += tier.size
    }
  }

  alignments = List.filled(3, unicode.Align.left) + List.filled(5, unicode.Align.right)
  "{name}\n{indented(unicode.format_table(rows, alignments))}{ties}"
}

// To two decimals, with halves rounded up.
fn per_game(points: Int, games: Int) -> Text {
  hundredths = (200 * points + games) / (2 * games)
  "{hundredths / 100}.{(hundredths % 100).zero_pad(2)}"
}

fn signed(number: Int) -> Text {
  if number > 0 { "+{number}" } else { "{number}" }
}

fn advice_to_settle(name: Str, place: Int, level: [Row], progress: Progress) -> Text {
  "  To settle {ordinal(place)} place, add this to the results, best team first:\n"
    + "    tie in {name}: {level.map(row => progress.name(row.entrant)).join(", ")}\n"
}

fn final_places(tiers: [Tier], progress: Progress) -> Text {
  var rows = List<List<Text>>()
  for tier in tiers {
    place = shared_place(rows.size + 1, tier.size)
    for slot in tier { rows.push([place, progress.name(slot)]) }
  }

  "Final places\n{indented(unicode.format_table(rows, []))}"
}

fn shared_place(place: Int, teams: Size) -> Text {
  if teams > 1 { "{ordinal(place)}=" } else { ordinal(place) }
}

fn indented(text: Str) -> Text { text.lines().map(line => "  {line}\n").join("") }

test per_game {
  0, 2     => "0.00"
  6, 2     => "3.00"
  4, 3     => "1.33"
  5, 3     => "1.67"
  9, 8     => "1.13"
  1, 40    => "0.03"
  399, 200 => "2.00"
}
