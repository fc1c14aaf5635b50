// What the tests of several subjects share. To run the whole command, see `run_with` in main.tests.
import ./compiler { Tournament }
import ./progress
import ./results
import ./source { Message }

// The teams T1, T2 and so on.
pub fn teams(count: Size) -> Text {
  "teams: {List.filled_by(count, seed => "T{seed + 1}").join(", ")}\n"
}

pub fn with_teams(count: Size, stages: Str) -> Tournament {
  compiler.compile(teams(count) + stages)
}

pub fn located(message: Message) -> Text { "{message.line}: {message.text}" }

// The first mistake in a format or its results, or "none".
pub fn mistake(format: Str, scores: Str = "") -> Text {
  _ = progress.apply(compiler.compile(format), results.parse(scores)) catch e { return located(e) }
  "none"
}

pub fn notes(tournament: Tournament) -> List<Text> { tournament.notes.map(located) }

pub fn outline(tournament: Tournament, from_round: Int = 1) -> List<Text> {
  called = tournament.names
  tournament.schedule.games
    .filter(game => game.round + 1 >= from_round)
    .map(
      game => "{game.round + 1} {game.label}: {called.placeholder(game.home)} v {called.placeholder(game.away)}"
    )
}
