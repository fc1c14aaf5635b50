// Rankings: the order of records, what a format may do with them, how their places fill in, and
// their pages. blame.tests has which line is reported for an open tie.
import server/scenarios { CommandResult }
import ./draw { rank_of }
import ./helpers {
  all_but_b, all_groups, compiled, cup, mistake, notes, outline, ranked, teams, three_groups,
  two_groups, with_teams,
}
import ./main { run_with, with_tool }
import ./progress { apply }
import ./results

fn row(seed: Size, form: Str, scored: Int, conceded: Int) -> Row {
  (won, drawn, lost) = (form.count("W"), form.count("D"), form.count("L"))
  Row { entrant: :team(seed), won, drawn, lost, scored, conceded }
}

fn order(rows: [Row]) -> Text {
  rank(rows).map(tier => tier.map(each => "{rank_of(each.entrant)}").join("=")).join(" ")
}

test "points come first, then goal difference, then goals, and each is per game" {
  expect order([row(0, "WWD", 9, 0), row(1, "WW", 2, 0)]) == "1 0"
  expect order([row(0, "WW", 9, 6), row(1, "W", 2, 0)]) == "1 0"
  expect order([row(0, "WW", 5, 3), row(1, "W", 3, 2)]) == "1 0"
  expect order([row(0, "L", 0, 2), row(1, "LL", 0, 3)]) == "1 0"
}

test "level teams keep their order" {
  expect order([row(3, "WW", 2, 0), row(2, "D", 0, 0), row(1, "W", 1, 0), row(0, "W", 2, 0)])
    == "0 3=1 2"
  expect order([]) == ""
}

test "records that round to the same figure aren't level" {
  // 23 points from 17 games and 27 from 20 both print as 1.35.
  more = row(1, "WWW" + "D".repeat(14), 3, 0)
  expect order([row(0, "W".repeat(9) + "L".repeat(11), 90, 11), more]) == "1 0"

  most = Int(u32.max_value())
  expect order([row(0, "WWW", 3 * most - 1, 0), row(1, "WW", 2 * most, 0)]) == "1 0"
}

const overall = three_groups + "Overall = ranking: all in A, all in B, all in C\n"

test "a ranking's places are taken as a group's are, and it gets no note" {
  tournament = with_teams(7, overall + "X = game: winner of Overall, 7th to last in Overall")
  expect outline(tournament, from_round: 4) == ["4 X: 1st in Overall v 7th in Overall"]
  expect tournament.notes.is_empty()
  expect mistake(
    teams(7) + overall + "places: {each("round 1 winners", "semifinal losers")} of Overall"
  ) == "4: Overall is a ranking, so it has no rounds. Use a place, like \"1st in Overall\""
}

test "a ranking of one has its own place, and a ranking of nobody gets a note" {
  one = with_teams(
    7,
    three_groups + "R = ranking: 3rd in A, 3rd in B\nX = game: 1st in R, 1st in C",
  )
  expect outline(one, from_round: 4) == ["4 X: 1st in R v 1st in C"]
  expect notes(one) == ["3: B has 2 teams, so nobody is 3rd"]
  expect notes(with_teams(7, three_groups + "R = ranking: 3rd in B"))
    == ["3: B has 2 teams, so nobody is 3rd", "3: R isn't played: nobody is in it"]
}

test "only a place in a round robin that's played can be ranked" {
  expect mistake(teams(7) + overall + "R = ranking: 1st in A, T1") == "4: T1 has no group record"
  expect mistake(teams(7) + overall + "R = ranking: 4th in Overall")
    == "4: 4th in Overall has no group record"
  expect mistake(teams(4) + cup + "R = ranking: 1st in Cup")
    == "3: winner of Cup final has no group record"
  expect mistake(teams(3) + two_groups + "R = ranking: 1st in B, 1st in A")
    == "3: T1 has no group record"
  expect mistake(teams(4) + two_groups + "Solo = round robin: 1st in A\nR = ranking: 1st in Solo")
    == "none"
}

test "a ranking ends with its groups, and with anything that it's after" {
  final = ": 1st in B, 1st in C\nFinal = game: all in R"
  expect outline(with_teams(7, "{three_groups}R = ranking{final}"))
    .has("2 Final: 1st in R v 2nd in R")
  expect outline(with_teams(7, "{three_groups}R = ranking after A{final}"))
    .has("4 Final: 1st in R v 2nd in R")
}

test "a ranking's place could be any entrant with the group place that belongs there" {
  expect mistake(teams(7) + overall + "X = game: 4th in Overall, 2nd in B")
    == "4: 4th in Overall and 2nd in B could be the same team"
  other = each("1st in B", "3rd in A", "3rd in Overall", "5th in Overall")
  expect mistake(teams(7) + overall + "X = game: 4th in Overall, {other}") == "none"
}

test "a ranking can't have one team twice" {
  gold = "Gold = round robin: 1st in A, 1st in B\n"
  expect mistake(teams(4) + two_groups + gold + "R = ranking: 1st in A, 2nd in Gold")
    == "4: 1st in A and 2nd in Gold could be the same team"
}

test "being ranked doesn't use a place up" {
  stages = "X = game: 1st in A, 1st in B\nWinners = ranking: 1st in A, 1st in B, 1st in C"
  expect outline(with_teams(7, overall + stages), from_round: 4) == ["4 X: 1st in A v 1st in B"]
}

const seconds = overall + "Seconds = ranking: 2nd in B, 2nd in C\n"

test "a group place can't reach two stages that run together through rankings" {
  ways: List<Text> = ["2nd in B", "4th in Overall", "2nd in Seconds"]
  (first, second) = (each(ways), each(ways))
  if first == second { return }

  // The second has a bye, so the two games are in different rounds.
  gold = seconds + "Gold = game: {first}, 1st in A\n"
  entries = "{second}, 1st in B, 1st in C"
  expect mistake(teams(7) + "{gold}Shield = knockout: {entries}")
    == "6: 2nd in B can't feed both Gold and Shield, which run together. "
      + "If you mean it to, write \"knockout after Gold:\""
  expect mistake(teams(7) + "{gold}Shield = knockout after Gold: {entries}") == "none"
}

test "a ranking's own place can't feed both either, but its other places can" {
  gold = seconds + "Gold = game: 1st in Seconds, 1st in A\n"
  expect mistake(teams(7) + gold + "Shield = game: 1st in Seconds, 1st in B")
    .starts_with("6: 1st in Seconds can't feed both Gold and Shield")
  other = each("2nd in Seconds", "2nd in A", "7th in Overall")
  expect mistake(teams(7) + gold + "Shield = game: {other}, 1st in B") == "none"
}

fn overall_places(file: Str) -> Text {
  tournament = compiled(ranked)
  progress = apply(tournament, results.parse(file))
  tournament.places.map(tier => progress.name(tier[0]).replace(" in Overall", "")).join(" ")
}

test "a ranking fills in one group place at a time, and its level teams wait for a tie line" {
  expect overall_places(all_but_b) == "1st 2nd 3rd 4th 5th 6th 7th"
  expect overall_places(all_but_b + "tie in A: Owls, Otters") == "1st 2nd 3rd 4th 5th 6th Otters"
  expect overall_places(all_groups) == "Wolves 2nd 3rd 4th 5th 6th 7th"
  expect overall_places("tie in overall: Tigers, Lions\n" + all_groups)
    == "Wolves Tigers Lions 4th 5th 6th 7th"
  expect overall_places(all_groups + "tie in A: Owls, Otters")
    == "Wolves 2nd 3rd Owls Hawks Bears Otters"
}

test "a ranking's tie line has to list just the teams that are level in it" {
  file = each(
    all_but_b + "tie in Overall: Lions, Tigers",
    all_groups + "tie in Overall: Lions, Tigers, Wolves",
    all_groups + "tie in Overall: Wolves",
    all_groups + "tie in Overall: Otters, Owls",
    all_groups + "tie in Overall: Lions, Tigers\ntie in Overall: Tigers, Lions",
  )
  expect mistake(ranked, file)
    .starts_with("{file.lines().size}: the ranking \"Overall\" has no tie")
  expect mistake(ranked, all_groups + "tie in A: Lions, Tigers")
    .starts_with("6: no finished group called")
}

const seven_ranked = """
  teams: Lions, Tigers, Bears, Wolves, Hawks, Otters, Owls
  A, B, C = round robin: all teams
  Overall = ranking: all in A, all in B, all in C
  Cup = knockout: 1st to 4th in Overall

  """

// Otters and Owls are level in A, and Lions and Tigers in Overall.
const two_ties = """
  1: Otters 1-1 Owls
  2: Tigers 1-0 Hawks
  3: Bears 0-3 Wolves
  4: Owls 0-1 Lions
  5: Lions 1-0 Otters

  """

test "the best of the rest joins three group winners" with scenarios {
  format = """
    teams: Lions, Tigers, Bears, Wolves, Hawks, Otters, Owls
    A, B, C = round robin: all teams
    Rest = ranking: 2nd to 3rd in A, 2nd to 3rd in B, 2nd in C
    Cup = knockout: 1st in A, 1st in B, 1st in C, 1st in Rest
    Plate = game: 2nd to 3rd in Rest
    places: all in Cup, all in Plate, 4th in Rest
    """
  stdout = """
    Round 1
      1  A                                   Otters  v  Owls
      2  B                                   Tigers  v  Hawks
      3  C                                    Bears  v  Wolves

    Round 2
      4  A                                     Owls  v  Lions

    Round 3
      5  A                                    Lions  v  Otters

    Round 4
      6  Cup semifinal 1                   1st in A  v  1st in Rest
      7  Cup semifinal 2                   1st in B  v  1st in C
      8  Plate                          2nd in Rest  v  3rd in Rest

    Round 5
      9  Cup final        winner of Cup semifinal 1  v  winner of Cup semifinal 2

    Final places
      1st   winner of Cup final
      2nd   loser of Cup final
      3rd=  loser of Cup semifinal 2
      3rd=  loser of Cup semifinal 1
      5th   winner of Plate
      6th   loser of Plate
      7th   4th in Rest

    """
  stderr = "fixtures: note: format:3: B has 2 teams, so nobody is 3rd\n"
  with_tool(() => { expect run_with(format) == CommandResult { stdout, stderr } })
}

test "a ranking's table goes by group place, and then by record per game" with scenarios {
  format = seven_ranked + "Plate = knockout: 5th to last in Overall"
  scores = """
    1: Otters 1-0 Owls
    2: Tigers 2-0 Hawks
    3: Bears 2-3 Wolves
    4: Owls 1-2 Lions
    5: Lions 3-2 Otters
    6: Tigers 0-1 Otters
    """
  stdout = """
    Round 1
       1  A                Otters  1-0  Owls
       2  B                Tigers  2-0  Hawks
       3  C                 Bears  2-3  Wolves

    Round 2
       4  A                  Owls  1-2  Lions

    Round 3
       5  A                 Lions  3-2  Otters

    Round 4
       6  Cup semifinal 1  Tigers  0-1  Otters
       7  Cup semifinal 2  Wolves   v   Lions
       8  Plate semifinal   Hawks   v   Owls

    Round 5
       9  Cup final        Otters   v   winner of Cup semifinal 2
      10  Plate final       Bears   v   winner of Plate semifinal

    A
                   P  W  D  L  GF  GA  GD  Pts
      1st  Lions   2  2  0  0   5   3  +2    6
      2nd  Otters  2  1  0  1   3   3   0    3
      3rd  Owls    2  0  0  2   1   3  -2    0

    B
                   P  W  D  L  GF  GA  GD  Pts
      1st  Tigers  1  1  0  0   2   0  +2    3
      2nd  Hawks   1  0  0  1   0   2  -2    0

    C
                   P  W  D  L  GF  GA  GD  Pts
      1st  Wolves  1  1  0  0   3   2  +1    3
      2nd  Bears   1  0  0  1   2   3  -1    0

    Overall
                             P  GF  GD  Pts   PPG
      1st  Tigers  1st in B  1   2  +2    3  3.00
      2nd  Wolves  1st in C  1   3  +1    3  3.00
      3rd  Lions   1st in A  2   5  +2    6  3.00
      4th  Otters  2nd in A  2   3   0    3  1.50
      5th  Bears   2nd in C  1   2  -1    0  0.00
      6th  Hawks   2nd in B  1   0  -2    0  0.00
      7th  Owls    3rd in A  2   1  -2    0  0.00

    """
  with_tool(() => { expect run_with(format, scores) == CommandResult { stdout } })
}

test "a ranking's table has the known group places, and says how to settle a tie" with scenarios {
  stdout = """
    Round 1
      1  A                                   Otters  1-1  Owls
      2  B                                   Tigers  1-0  Hawks
      3  C                                    Bears  0-3  Wolves

    Round 2
      4  A                                     Owls  0-1  Lions

    Round 3
      5  A                                    Lions  1-0  Otters

    Round 4
      6  Cup semifinal 1                     Wolves   v   4th in Overall
      7  Cup semifinal 2             2nd in Overall   v   3rd in Overall

    Round 5
      8  Cup final        winner of Cup semifinal 1   v   winner of Cup semifinal 2

    A
                    P  W  D  L  GF  GA  GD  Pts
      1st   Lions   2  2  0  0   2   0  +2    6
      2nd=  Otters  2  0  1  1   1   2  -1    1
      2nd=  Owls    2  0  1  1   1   2  -1    1
      To settle 2nd place, add this to the results, best team first:
        tie in A: Otters, Owls

    B
                   P  W  D  L  GF  GA  GD  Pts
      1st  Tigers  1  1  0  0   1   0  +1    3
      2nd  Hawks   1  0  0  1   0   1  -1    0

    C
                   P  W  D  L  GF  GA  GD  Pts
      1st  Wolves  1  1  0  0   3   0  +3    3
      2nd  Bears   1  0  0  1   0   3  -3    0

    Overall
                              P  GF  GD  Pts   PPG
      1st   Wolves  1st in C  1   3  +3    3  3.00
      2nd=  Lions   1st in A  2   2  +2    6  3.00
      2nd=  Tigers  1st in B  1   1  +1    3  3.00
      To settle 2nd place, add this to the results, best team first:
        tie in Overall: Lions, Tigers

    """
  with_tool(() => {
    expect run_with(seven_ranked, two_ties) == CommandResult { stdout }
  })
}

test "a winner is above any runner-up, and a ranked place can feed a stage" with scenarios {
  format = """
    teams: Lions, Tigers, Bears, Wolves, Hawks
    A = round robin: seeds 1 to 3
    B = double round robin: seeds 4 to 5
    Overall = ranking: all in A, all in B
    Final = game: 1st to 2nd in Overall
    Bronze = game: 2nd in B, 2nd in A
    places: all in Final, all in Bronze, 5th in Overall
    """
  scores = """
    1: Tigers 4-0 Bears
    2: Wolves 0-0 Hawks
    3: Bears 0-1 Lions
    4: Hawks 0-0 Wolves
    5: Lions 1-0 Tigers
    tie in B: Hawks, Wolves
    """
  stdout = """
    Round 1
      1  A       Tigers  4-0  Bears
      2  B       Wolves  0-0  Hawks

    Round 2
      3  A        Bears  0-1  Lions
      4  B        Hawks  0-0  Wolves

    Round 3
      5  A        Lions  1-0  Tigers

    Round 4
      6  Final    Lions   v   Hawks
      7  Bronze  Wolves   v   Tigers

    A
                   P  W  D  L  GF  GA  GD  Pts
      1st  Lions   2  2  0  0   2   0  +2    6
      2nd  Tigers  2  1  0  1   4   1  +3    3
      3rd  Bears   2  0  0  2   0   5  -5    0

    B
                   P  W  D  L  GF  GA  GD  Pts
      1st  Hawks   2  0  2  0   0   0   0    2
      2nd  Wolves  2  0  2  0   0   0   0    2

    Overall
                             P  GF  GD  Pts   PPG
      1st  Lions   1st in A  2   2  +2    6  3.00
      2nd  Hawks   1st in B  2   0   0    2  1.00
      3rd  Tigers  2nd in A  2   4  +3    3  1.50
      4th  Wolves  2nd in B  2   0   0    2  1.00
      5th  Bears   3rd in A  2   0  -5    0  0.00

    Final places
      1st  winner of Final
      2nd  loser of Final
      3rd  winner of Bronze
      4th  loser of Bronze
      5th  Bears

    """
  with_tool(() => { expect run_with(format, scores) == CommandResult { stdout } })
}

test "tie lines settle a group and its ranking, wherever they are in the file" with scenarios {
  scores = "tie in Overall: Tigers, Lions\n{two_ties}tie in A: Owls, Otters\n7: Lions 2-0 Tigers"
  stdout = """
    Round 1
      1  A                                   Otters  1-1  Owls
      2  B                                   Tigers  1-0  Hawks
      3  C                                    Bears  0-3  Wolves

    Round 2
      4  A                                     Owls  0-1  Lions

    Round 3
      5  A                                    Lions  1-0  Otters

    Round 4
      6  Cup semifinal 1                     Wolves   v   Owls
      7  Cup semifinal 2                     Tigers  0-2  Lions

    Round 5
      8  Cup final        winner of Cup semifinal 1   v   Lions

    A
                   P  W  D  L  GF  GA  GD  Pts
      1st  Lions   2  2  0  0   2   0  +2    6
      2nd  Owls    2  0  1  1   1   2  -1    1
      3rd  Otters  2  0  1  1   1   2  -1    1

    B
                   P  W  D  L  GF  GA  GD  Pts
      1st  Tigers  1  1  0  0   1   0  +1    3
      2nd  Hawks   1  0  0  1   0   1  -1    0

    C
                   P  W  D  L  GF  GA  GD  Pts
      1st  Wolves  1  1  0  0   3   0  +3    3
      2nd  Bears   1  0  0  1   0   3  -3    0

    Overall
                             P  GF  GD  Pts   PPG
      1st  Wolves  1st in C  1   3  +3    3  3.00
      2nd  Tigers  1st in B  1   1  +1    3  3.00
      3rd  Lions   1st in A  2   2  +2    6  3.00
      4th  Owls    2nd in A  2   1  -1    1  0.50
      5th  Hawks   2nd in B  1   0  -1    0  0.00
      6th  Bears   2nd in C  1   0  -3    0  0.00
      7th  Otters  3rd in A  2   1  -1    1  0.50

    """
  with_tool(() => {
    expect run_with(seven_ranked, scores) == CommandResult { stdout }
  })
}

test "mistakes with rankings stop the program" with scenarios {
  mistyped = "tie in Overall: Tigers, Lions\n6: Wolves 2-0 Otters\ntie in A: Otters, Owl"
  fed_twice = """
    teams: Lions, Tigers, Bears, Wolves, Hawks, Otters, Owls
    A, B, C = round robin: all teams
    Seconds = ranking: 2nd in A, 2nd in B, 2nd in C
    Cup = knockout: 1st in Seconds, 1st in A, 1st in B
    Shield = game: 1st in C, 2nd in A
    """
  no_record = """
    teams: Lions, Tigers, Bears
    A = round robin: Tigers, Bears
    Overall = ranking: Lions, 1st in A
    """
  with_tool(() => {
    expect run_with(seven_ranked, two_ties + mistyped) == CommandResult {
      exit_code: 1,
      stderr: "fixtures: scores:8: no finished group called \"A\" has a tie between just these teams\n",
    }

    expect run_with(fed_twice, "") == CommandResult {
      exit_code: 1,
      stderr: "fixtures: format:5: 2nd in A can't feed both Cup and Shield, which run together. "
        + "If you mean it to, write \"game after Cup:\"\n",
    }

    expect run_with(no_record, "")
      == CommandResult { exit_code: 1, stderr: "fixtures: format:3: Lions has no group record\n" }
  })
}
