// The page that's printed.
import unicode
import ./compiler { Tournament }

pub fn page(tournament: Tournament) -> Text {
  var sections = List<Text>()
  if tournament.title is some(title) { sections.push("{title}\n") }
  sections += rounds(tournament)
  sections.join("\n")
}

// One section for each round. They're formatted as one table, so that their columns line up.
fn rounds(tournament: Tournament) -> List<Text> {
  games = tournament.schedule.games
  var rows = List<List<Text>>()
  for at, game in games {
    rows.push([
      "{at + 1}",
      game.label,
      tournament.names.placeholder(game.home),
      "v",
      tournament.names.placeholder(game.away),
    ])
  }

  var sections = List<Text>()
  for at, line in unicode.format_table(rows, [:right, :left, :right]).lines() {
    round = games[at].round
    if at == 0 or games[at - 1].round != round { sections.push("Round {round + 1}\n") }
    sections[sections.size - 1].add("  {line}\n")
  }

  sections
}
