// What the tests of several subjects share. To run the whole command, see `run_with` in main.tests.
import ./compiler { Tournament }
import ./progress
import ./results
import ./source { Message }
import ./syntax { Format }

pub fn parsed(format: Str) -> Format { syntax.parse(syntax.lines_of(format)) }

pub fn compiled(format: Str) -> Tournament { compiler.compile(parsed(format)) }

// The teams T1, T2 and so on.
pub fn teams(count: Size) -> Text {
  "teams: {List.filled_by(count, seed => "T{seed + 1}").join(", ")}\n"
}

pub fn with_teams(count: Size, stages: Str) -> Tournament { compiled(teams(count) + stages) }

pub fn located(message: Message) -> Text { "{message.line}: {message.text}" }

// The first mistake in a format or its results, or "none".
pub fn mistake(format: Str, scores: Str = "") -> Text {
  _ = progress.apply(compiled(format), results.parse(scores)) catch e { return located(e) }
  "none"
}

pub fn notes(tournament: Tournament) -> List<Text> { tournament.notes.map(located) }

pub fn outline(tournament: Tournament, from_round: Int = 1) -> List<Text> {
  called = tournament.names
  tournament.schedule.games
    .filter(game => game.round + 1 >= from_round)
    .map(
      game => "{game.round + 1} {game.label}: {called.placeholder(game.home)} v {called.placeholder(game.away)}"
    )
}

pub const two_groups = "A, B = round robin: all teams\n"

// With seven teams, A has three, and B and C have two each.
pub const three_groups = "A, B, C = round robin: all teams\n"

pub const cup = "Cup = knockout: all teams\n"

pub const four_ranked = """
  teams: Lions, Tigers, Bears, Wolves
  A, B = round robin: all teams
  Overall = ranking: all in A, all in B
  Final = game: 1st to 2nd in Overall

  """

pub const pool = "teams: Lions, Tigers, Bears\nPool = round robin: seeds 1 to 2\n"

pub const ranked = """
  teams: Lions, Tigers, Bears, Wolves, Hawks, Otters, Owls
  A, B, C = round robin: all teams
  Overall = ranking: all in A, all in B, all in C
  Cup = knockout: 1st to 4th in Overall
  places: all in Overall

  """

// Otters and Owls are level for 2nd in A. With game 2, Lions and Tigers are level in Overall.
pub const all_but_b =
  "1: Otters 1-1 Owls\n3: Bears 0-3 Wolves\n4: Owls 0-1 Lions\n5: Lions 1-0 Otters\n"

pub const all_groups = all_but_b + "2: Tigers 1-0 Hawks\n"
