// The `fields:` line, from reading it to the printed page. The random formats and seasons in
// rules.tests and seasons.tests are tried with fields too.
import server/scenarios { CommandResult }
import ./helpers { cup, mistake, outline, parsed, teams, three_groups, two_groups, with_teams }
import ./main { run_with, with_tool }

test "the number of fields is from 1 to 99, and its line can go anywhere" {
  var lines: List<Text> = ["title: Cup,", "teams: a, b", "Fields = game: a, b", "places: a"]
  expect parsed(lines.join("\n")).fields is none

  (line, count) = each(("fields: 1", 1), ("FIELDS :99 # or so", 99), ("fields: 03", 3))
  lines.insert(each(0..=4), line)
  expect parsed(lines.join("\n")).fields == count
}

test "any other number of fields is refused, and so is a second line" {
  count = each(
    "",
    "0",
    "100",
    "-1",
    "+3",
    "3.0",
    "three",
    "3 fields",
    "2 3",
    "3,",
    "٣",
    "18446744073709551619",
  )
  expect mistake("teams: a\nfields: {count}") == "2: \"fields:\" needs a whole number from 1 to 99"
  expect mistake("fields: 2\nFields: {count}") == "2: there's already a \"fields:\" line"
}

test "no fields is a mistake" with scenarios {
  format = """
    teams: Lions, Tigers
    fields: 0
    Final = game: all teams
    """
  stderr = "fixtures: format:2: \"fields:\" needs a whole number from 1 to 99\n"
  with_tool(() => {
    expect run_with(format, "") == CommandResult { exit_code: 1, stderr }
  })
}

test "a second number of fields is a mistake" with scenarios {
  format = """
    teams: Lions, Tigers
    fields: 2
    Final = game: all teams
    fields: 3
    """
  stderr = "fixtures: format:4: there's already a \"fields:\" line\n"
  with_tool(() => {
    expect run_with(format, "") == CommandResult { exit_code: 1, stderr }
  })
}

// The labels of each round's games.
fn rounds(count: Size, stages: Str) -> List<Text> {
  tournament = with_teams(count, stages)
  tournament.schedule.games
    .chunks_by(game => game.round)
    .map(round => round.map(game => game.label).join(", "))
}

test "games that don't fit push the next round's games on" {
  expect rounds(8, two_groups + "fields: 3") == ["A, A, B", "B, A, A", "B, B, A", "A, B, B"]
}

test "a field stays empty if the next game has a team that's already playing" {
  expect outline(with_teams(6, "X = game: T5, T6\nL = round robin: seeds 1 to 4\nfields: 2"))[..4]
    == ["1 X: T5 v T6", "1 L: T2 v T3", "2 L: T1 v T4", "3 L: T3 v T1"]
}

test "a game waits for the one that decides who is in it, and so do those behind it" {
  expect rounds(8, cup + "fields: 3")[1..]
    == ["Cup quarterfinal 4", "Cup semifinal 1, Cup semifinal 2", "Cup final"]
}

test "a stage still waits for those that it's after or takes from, even through one with no games" {
  stages = each(
    "Last = game after C: all in A",
    "R = ranking after C: all in A\nLast = game: all in R",
    "Solo = knockout after C: 1st in A\nLast = game: winner of Solo, 1st in B",
    "Last = playoff: 1st in C, all in A, 3rd in B",
  )
  fitted = rounds(6, "{three_groups}{stages}\nfields: 2")
  expect fitted is ["A, B", "C", last] and last.starts_with("Last")
}

test "a stage doesn't wait for one that it has nothing to do with" {
  expect rounds(6, three_groups + "Last = game: 1st in A, 1st in B\nfields: 2")
    == ["A, B", "C, Last"]
}

test "a stage that takes one game waits for the others only if a place feeds both stages" {
  opener = "fields: 3\nP = playoff: all teams\nX = game: winner of P game 1, "
  expect rounds(8, opener + "winner of P game 2")[1..] == ["P game 4, X"]
  expect rounds(8, opener + "T2")[1..] == ["P game 4", "X"]
}

test "a stage that takes single games joins the last of the others on a spare field"
    with scenarios {
  format = """
    teams: Lions, Tigers, Bears, Wolves, Hawks, Otters, Kites, Foxes
    fields: 3
    Opener = playoff: all teams
    Extra = game: winner of Opener game 1, winner of Opener game 2
    """
  stdout = """
    Round 1
      1  Field 1  Opener game 1                    Lions  v  Foxes
      2  Field 2  Opener game 2                   Tigers  v  Kites
      3  Field 3  Opener game 3                    Bears  v  Otters

    Round 2
      4  Field 1  Opener game 4                   Wolves  v  Hawks
      5  Field 2  Extra          winner of Opener game 1  v  winner of Opener game 2

    """
  with_tool(() => { expect run_with(format) == CommandResult { stdout } })
}

test "it waits for the others if a team feeds both stages" with scenarios {
  format = """
    teams: Lions, Tigers, Bears, Wolves, Hawks, Otters, Kites, Foxes
    fields: 3
    Opener = playoff: all teams
    Extra = game: winner of Opener game 1, Tigers
    """
  stdout = """
    Round 1
      1  Field 1  Opener game 1                    Lions  v  Foxes
      2  Field 2  Opener game 2                   Tigers  v  Kites
      3  Field 3  Opener game 3                    Bears  v  Otters

    Round 2
      4  Field 1  Opener game 4                   Wolves  v  Hawks

    Round 3
      5  Field 1  Extra          winner of Opener game 1  v  Tigers

    """
  with_tool(() => { expect run_with(format) == CommandResult { stdout } })
}

test "a clash is refused even if one field would keep the games apart" {
  stages = two_groups + "Gold = game: 1st in A, 1st in B\nExtra = game after A, B: T1, T2\n"
  expect mistake(teams(6) + stages + "fields: 1") == mistake(teams(6) + stages)
}

test "a clash is reported in its round without the fields" with scenarios {
  format = """
    teams: Lions, Tigers, Bears, Wolves, Hawks, Otters
    fields: 1
    A, B = round robin: all teams
    Gold = game: 1st in A, 1st in B
    Extra = game after A, B: Lions, Tigers
    """
  stderr = "fixtures: format:5: Lions (Extra) and 1st in A (Gold) could be the same team, "
    + "and both play in round 4. If you mean it to, write \"game after A, B, Gold:\"\n"
  with_tool(() => {
    expect run_with(format) == CommandResult { exit_code: 1, stderr }
  })
}

test "two groups of four fit on three fields" with scenarios {
  format = """
    teams: Lions, Tigers, Bears, Wolves, Hawks, Otters, Kites, Foxes
    fields: 3
    A, B = round robin: all teams
    Final = game: 1st in A, 1st in B
    Bronze = game: 2nd in A, 2nd in B
    """
  stdout = """
    Round 1
       1  Field 1  A         Wolves  v  Hawks
       2  Field 2  A          Lions  v  Foxes
       3  Field 3  B          Bears  v  Otters

    Round 2
       4  Field 1  B         Tigers  v  Kites
       5  Field 2  A          Hawks  v  Lions
       6  Field 3  A          Foxes  v  Wolves

    Round 3
       7  Field 1  B         Otters  v  Tigers
       8  Field 2  B          Kites  v  Bears
       9  Field 3  A          Lions  v  Wolves

    Round 4
      10  Field 1  A          Hawks  v  Foxes
      11  Field 2  B         Tigers  v  Bears
      12  Field 3  B         Otters  v  Kites

    Round 5
      13  Field 1  Final   1st in A  v  1st in B
      14  Field 2  Bronze  2nd in A  v  2nd in B

    """
  with_tool(() => { expect run_with(format, "") == CommandResult { stdout } })
}

test "results, tables and final places with three fields" with scenarios {
  format = """
    title: Park Cup
    teams: Lions, Tigers, Bears, Wolves, Hawks, Otters, Kites, Foxes
    fields: 3
    A, B = round robin: all teams
    Final = game: 1st in A, 1st in B
    Bronze = game: 2nd in A, 2nd in B
    places: all in Final, all in Bronze
    """
  scores = """
    1: Wolves 1-0 Hawks
    2: Lions 3-0 Foxes
    3: Bears 2-2 Otters
    4: Tigers 1-0 Kites
    5: Hawks 0-2 Lions
    6: Foxes 1-1 Wolves
    7: Otters 2-1 Tigers
    8: Kites 0-1 Bears
    9: Lions 1-1 Wolves
    10: Hawks 2-1 Foxes
    11: Tigers 3-1 Bears
    12: Otters 1-0 Kites
    13: Lions 1-1 Otters, 3-4 on penalties
    """
  stdout = """
    Park Cup

    Round 1
       1  Field 1  A       Wolves  1-0  Hawks
       2  Field 2  A        Lions  3-0  Foxes
       3  Field 3  B        Bears  2-2  Otters

    Round 2
       4  Field 1  B       Tigers  1-0  Kites
       5  Field 2  A        Hawks  0-2  Lions
       6  Field 3  A        Foxes  1-1  Wolves

    Round 3
       7  Field 1  B       Otters  2-1  Tigers
       8  Field 2  B        Kites  0-1  Bears
       9  Field 3  A        Lions  1-1  Wolves

    Round 4
      10  Field 1  A        Hawks  2-1  Foxes
      11  Field 2  B       Tigers  3-1  Bears
      12  Field 3  B       Otters  1-0  Kites

    Round 5
      13  Field 1  Final    Lions  1-1  Otters  3-4 on penalties
      14  Field 2  Bronze  Wolves   v   Tigers

    A
                   P  W  D  L  GF  GA  GD  Pts
      1st  Lions   3  2  1  0   6   1  +5    7
      2nd  Wolves  3  1  2  0   3   2  +1    5
      3rd  Hawks   3  1  0  2   2   4  -2    3
      4th  Foxes   3  0  1  2   2   6  -4    1

    B
                   P  W  D  L  GF  GA  GD  Pts
      1st  Otters  3  2  1  0   5   3  +2    7
      2nd  Tigers  3  2  0  1   5   3  +2    6
      3rd  Bears   3  1  1  1   4   5  -1    4
      4th  Kites   3  0  0  3   0   3  -3    0

    Final places
      1st  Otters
      2nd  Lions
      3rd  winner of Bronze
      4th  loser of Bronze

    """
  stderr = "fixtures: note: format:7: final places are given to 4 of the 8 teams\n"
  with_tool(() => {
    expect run_with(format, scores) == CommandResult { stdout, stderr }
  })
}

test "a bracket on two fields, with the line last" with scenarios {
  format = """
    teams: Lions, Tigers, Bears, Wolves, Hawks, Otters, Kites, Foxes
    Cup = knockout: all teams
    Bronze = game: semifinal losers of Cup
    Fields: 2   # the third is flooded
    """
  stdout = """
    Round 1
      1  Field 1  Cup quarterfinal 1                         Lions  v  Foxes
      2  Field 2  Cup quarterfinal 2                        Tigers  v  Kites

    Round 2
      3  Field 1  Cup quarterfinal 3                         Bears  v  Otters
      4  Field 2  Cup quarterfinal 4                        Wolves  v  Hawks

    Round 3
      5  Field 1  Cup semifinal 1     winner of Cup quarterfinal 1  v  winner of Cup quarterfinal 4
      6  Field 2  Cup semifinal 2     winner of Cup quarterfinal 2  v  winner of Cup quarterfinal 3

    Round 4
      7  Field 1  Cup final              winner of Cup semifinal 1  v  winner of Cup semifinal 2
      8  Field 2  Bronze                  loser of Cup semifinal 2  v  loser of Cup semifinal 1

    """
  with_tool(() => { expect run_with(format, "") == CommandResult { stdout } })
}

test "a league on one field, with the line first" with scenarios {
  format = """
    fields: 1
    teams: Lions, Tigers, Bears, Wolves
    League = round robin: all teams
    """
  stdout = """
    Round 1
      1  Field 1  League  Tigers  v  Bears

    Round 2
      2  Field 1  League   Lions  v  Wolves

    Round 3
      3  Field 1  League   Bears  v  Lions

    Round 4
      4  Field 1  League  Wolves  v  Tigers

    Round 5
      5  Field 1  League   Lions  v  Tigers

    Round 6
      6  Field 1  League   Bears  v  Wolves

    """
  with_tool(() => { expect run_with(format, "") == CommandResult { stdout } })
}

test "spare fields move no game" with scenarios {
  format = """
    teams: Lions, Tigers, Bears, Wolves, Hawks, Otters
    fields: 99
    Cup = knockout: all teams
    """
  stdout = """
    Round 1
      1  Field 1  Cup quarterfinal 1                      Bears  v  Otters
      2  Field 2  Cup quarterfinal 2                     Wolves  v  Hawks

    Round 2
      3  Field 1  Cup semifinal 1                         Lions  v  winner of Cup quarterfinal 2
      4  Field 2  Cup semifinal 2                        Tigers  v  winner of Cup quarterfinal 1

    Round 3
      5  Field 1  Cup final           winner of Cup semifinal 1  v  winner of Cup semifinal 2

    """
  with_tool(() => { expect run_with(format, "") == CommandResult { stdout } })
}

test "the fields' column is aligned left" with scenarios {
  format = """
    teams: T1, T2, T3, T4, T5, T6, T7, T8, T9, T10, T11, T12, T13, T14, T15, T16, T17, T18, T19, T20, T21, T22
    fields: 10
    Opener = playoff: all teams
    """
  stdout = """
    Round 1
       1  Field 1   Opener game 1    T1  v  T22
       2  Field 2   Opener game 2    T2  v  T21
       3  Field 3   Opener game 3    T3  v  T20
       4  Field 4   Opener game 4    T4  v  T19
       5  Field 5   Opener game 5    T5  v  T18
       6  Field 6   Opener game 6    T6  v  T17
       7  Field 7   Opener game 7    T7  v  T16
       8  Field 8   Opener game 8    T8  v  T15
       9  Field 9   Opener game 9    T9  v  T14
      10  Field 10  Opener game 10  T10  v  T13

    Round 2
      11  Field 1   Opener game 11  T11  v  T12

    """
  with_tool(() => { expect run_with(format, "") == CommandResult { stdout } })
}
