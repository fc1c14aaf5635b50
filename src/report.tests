// Whole pages, as the command prints them. ranking.tests and fields.tests have those subjects'
// pages.
import server/scenarios { CommandResult }
import ./main { run_with, with_tool }

test "a placement fills in as its games are played" with scenarios {
  format = """
    teams: Lions, Tigers, Bears, Wolves, Hawks, Otters
    Cup = placement: all teams
    places: all in Cup
    """
  scores = """
    1: Otters 1-1 Bears, 4-2 on penalties
    2: Wolves 2-0 Hawks
    3: Hawks 0-1 Bears
    4: Lions 3-0 Wolves
    """
  stdout = """
    Round 1
      1  Cup quarterfinal 1                     Bears  1-1  Otters                     2-4 on penalties
      2  Cup quarterfinal 2                    Wolves  2-0  Hawks

    Round 2
      3  Cup 5th place game                     Hawks  0-1  Bears
      4  Cup semifinal 1                        Lions  3-0  Wolves
      5  Cup semifinal 2                       Tigers   v   Otters

    Round 3
      6  Cup 3rd place game  loser of Cup semifinal 2   v   Wolves
      7  Cup final                              Lions   v   winner of Cup semifinal 2

    Final places
      1st  winner of Cup final
      2nd  loser of Cup final
      3rd  winner of Cup 3rd place game
      4th  loser of Cup 3rd place game
      5th  Bears
      6th  Hawks

    """
  with_tool(() => { expect run_with(format, scores) == CommandResult { stdout } })
}

test "a playoff's byes go through to a cup, and give a plate no losers" with scenarios {
  format = """
    teams: Lions, Tigers, Bears, Wolves, Hawks, Otters
    Opener = playoff: seeds 1 to 8
    Cup = knockout: winners of Opener
    Plate = knockout: losers of Opener
    """
  stdout = """
    Round 1
      1  Opener game 1                        Bears  v  Otters
      2  Opener game 2                       Wolves  v  Hawks

    Round 2
      3  Cup semifinal 1                      Lions  v  winner of Opener game 2
      4  Cup semifinal 2                     Tigers  v  winner of Opener game 1
      5  Plate final         loser of Opener game 2  v  loser of Opener game 1

    Round 3
      6  Cup final        winner of Cup semifinal 1  v  winner of Cup semifinal 2

    """
  stderr = "fixtures: note: format:2: the tournament has 6 teams, so nobody is 8th\n"
  with_tool(() => { expect run_with(format) == CommandResult { stdout, stderr } })
}

test "an unfinished group's level teams share a place, with no advice yet" with scenarios {
  format = """
    teams: Lions, Tigers, Bears, Wolves
    League = round robin: all teams
    Final = game: 1st to 2nd in League
    """
  scores = """
    1: Tigers 2-0 Bears
    2: Lions 2-0 Wolves
    """
  stdout = """
    Round 1
      1  League         Tigers  2-0  Bears
      2  League          Lions  2-0  Wolves

    Round 2
      3  League          Bears   v   Lions
      4  League         Wolves   v   Tigers

    Round 3
      5  League          Lions   v   Tigers
      6  League          Bears   v   Wolves

    Round 4
      7  Final   1st in League   v   2nd in League

    League (4 games left)
                    P  W  D  L  GF  GA  GD  Pts
      1st=  Lions   1  1  0  0   2   0  +2    3
      1st=  Tigers  1  1  0  0   2   0  +2    3
      3rd=  Bears   1  0  0  1   0   2  -2    0
      3rd=  Wolves  1  0  0  1   0   2  -2    0

    """
  with_tool(() => { expect run_with(format, scores) == CommandResult { stdout } })
}

test "a finished group's table splits level teams by their own game, and fills the finals"
    with scenarios {
  format = """
    teams: Lions, Tigers, Bears, Wolves
    League = round robin: all teams
    Final = game: 1st to 2nd in League
    Bronze = game: 3rd to 4th in League
    """
  scores = """
    1: Tigers 0-1 Bears
    2: Lions 1-0 Wolves
    3: Bears 0-1 Lions
    4: Wolves 0-1 Tigers
    5: Lions 0-1 Tigers
    6: Bears 0-1 Wolves
    """
  stdout = """
    Round 1
      1  League  Tigers  0-1  Bears
      2  League   Lions  1-0  Wolves

    Round 2
      3  League   Bears  0-1  Lions
      4  League  Wolves  0-1  Tigers

    Round 3
      5  League   Lions  0-1  Tigers
      6  League   Bears  0-1  Wolves

    Round 4
      7  Final   Tigers   v   Lions
      8  Bronze  Wolves   v   Bears

    League
                   P  W  D  L  GF  GA  GD  Pts
      1st  Tigers  3  2  0  1   2   1  +1    6
      2nd  Lions   3  2  0  1   2   1  +1    6
      3rd  Wolves  3  1  0  2   1   2  -1    3
      4th  Bears   3  1  0  2   1   2  -1    3

    """
  with_tool(() => { expect run_with(format, scores) == CommandResult { stdout } })
}

test "a group's table says how to settle a tie" with scenarios {
  ending = """
    League
               P  W  D  L  GF  GA  GD  Pts
      1st   c  2  2  0  0   4   0  +4    6
      2nd=  a  2  0  1  1   1   3  -2    1
      2nd=  b  2  0  1  1   1   3  -2    1
      To settle 2nd place, add this to the results, best team first:
        tie in League: a, b

    """
  league = "teams: a, b, c\nLeague = round robin: all teams"
  with_tool(() => {
    expect run_with(league, "1: b 0-2 c\n2: c 2-0 a").stdout.contains("League (1 game left)")
    expect run_with(league, "1: b 0-2 c\n2: c 2-0 a\n3: a 1-1 b").stdout.ends_with(ending)
    expect run_with(league, "1: b 0-2 c\n2: c 2-0 a\n3: a 1-1 b\ntie in League: b, a").stdout
      .ends_with("3rd  a  2  0  1  1   1   3  -2    1\n")
  })
}

test "final places fill in, and level teams share one" with scenarios {
  ending = """
    Final places
      1st   winner of Cup final
      2nd   loser of Cup final
      3rd=  b
      3rd=  loser of Cup semifinal 1
      5th   e

    """
  five = "teams: a, b, c, d, e\nCup = knockout: all teams\nplaces: all in Cup"
  with_tool(() => {
    expect run_with(five, "1: d 1-0 e\n3: b 0-1 c").stdout.ends_with(ending)
  })
}

test "final places that leave a team out get a note, with or without results" with scenarios {
  format = """
    teams: Lions, Tigers, Bears, Wolves
    Gold = game: seeds 1 to 2
    Blue = game: seeds 3 to 4
    places: 1st to 3rd in Gold, winner of Blue
    """
  stdout = """
    Round 1
      1  Gold  Lions  v  Tigers
      2  Blue  Bears  v  Wolves

    Final places
      1st  winner of Gold
      2nd  loser of Gold
      3rd  winner of Blue

    """
  stderr = """
    fixtures: note: format:4: Gold has 2 teams, so nobody is 3rd
    fixtures: note: format:4: final places are given to 3 of the 4 teams

    """
  with_tool(() => {
    expect run_with(format) == CommandResult { stdout, stderr }
    played = run_with(format, "1: Lions 1-0 Tigers")
    expect played.exit_code == 0 and played.stderr == stderr
  })
}

test per_game {
  0, 2     => "0.00"
  6, 2     => "3.00"
  4, 3     => "1.33"
  5, 3     => "1.67"
  9, 8     => "1.13"
  1, 40    => "0.03"
  399, 200 => "2.00"
}
