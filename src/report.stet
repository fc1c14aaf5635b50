// The page that's printed.
import unicode
import ./compiler { Tournament }
import ./layout { Game, Tier }
import ./progress { Group, Progress }
import ./standings { Row }
import ./words { ordinal }

pub fn page(tournament: Tournament, progress: Progress) -> Text {
  var sections = List<Text>()
  if tournament.title is some(title) { sections.push("{title}\n") }
  sections += rounds(tournament.schedule.games, progress)
  for contest, name in tournament.names.contests {
    if progress.groups.get(contest) is some(group) and not group.played.is_empty() {
      sections.push(group_table(name.text, group, progress))
    }
  }

  if not tournament.places.is_empty() { sections.push(final_places(tournament.places, progress)) }
  sections.join("\n")
}

// One section for each round. They're formatted as one table, so that their columns line up.
fn rounds(games: [Game], progress: Progress) -> List<Text> {
  rows = List.filled_by(games.size, at => fixture(at + 1, games[at], progress))
  var sections = List<Text>()
  for at, line in unicode.format_table(rows, [:right, :left, :right]).lines() {
    round = games[at].round
    if at == 0 or games[at - 1].round != round { sections.push("Round {round + 1}\n") }
    sections[sections.size - 1].add("  {line}\n")
  }

  sections
}

fn fixture(number: Size, game: Game, progress: Progress) -> List<Text> {
  (home, away) = (progress.name(game.home), progress.name(game.away))
  result = progress.results.get(number) else {
    versus = if progress.results.is_empty() { "v" } else { " v" }  // under the scores' dashes
    return ["{number}", game.label, home, versus, away]
  }

  var cells: List<Text> = ["{number}", game.label, home, "{result.goals}", away]
  if result.penalties is some(kicks) { cells.push("{kicks} on penalties") }
  cells
}

fn group_table(name: Str, group: Group, progress: Progress) -> Text {
  var rows: List<List<Text>> = [["", "", "P", "W", "D", "L", "GF", "GA", "GD", "Pts"]]
  var ties = ""
  for tier in group.tiers {
    place = shared_place(rows.size, tier.size)
    for row in tier { rows.push(table_row(place, progress.name(row.entrant), row)) }
    if tier.size > 1 and group.games_left == 0 {
      ties.add(
        "  To settle {ordinal(rows.size - tier.size)} place, add this to the results, best team first:\n"
      )
      ties.add("    tie in {name}: {tier.map(row => progress.name(row.entrant)).join(", ")}\n")
    }
  }

  status = if group.games_left == 0 {
    ""
  } else {
    " ({group.games_left.with_noun("game", "games")} left)"
  }

  alignments = List.filled(2, unicode.Align.left) + List.filled(8, unicode.Align.right)
  "{name}{status}\n{indented(unicode.format_table(rows, alignments))}{ties}"
}

fn table_row(place: Str, team: Str, row: Row) -> List<Text> {
  var cells: List<Text> = [place, team]
  for count in [row.played(), row.won, row.drawn, row.lost, row.scored, row.conceded] {
    cells.push("{count}")
  }

  cells.push(
    if row.goal_difference() > 0 { "+{row.goal_difference()}" } else { "{row.goal_difference()}" }
  )
  cells.push("{row.points()}")
  cells
}

fn final_places(tiers: [Tier], progress: Progress) -> Text {
  var rows = List<List<Text>>()
  for tier in tiers {
    place = shared_place(rows.size + 1, tier.size)
    for slot in tier { rows.push([place, progress.name(slot)]) }
  }

  "Final places\n{indented(unicode.format_table(rows, []))}"
}

fn shared_place(place: Int, teams: Size) -> Text {
  if teams > 1 { "{ordinal(place)}=" } else { ordinal(place) }
}

fn indented(text: Str) -> Text { text.lines().map(line => "  {line}\n").join("") }
