// These tests run the real main on a simulated machine.
import server/scenarios { CommandResult, run_command, start_command, write_file }

const cup = """
  title: Autumn Cup
  teams: Lions, Tigers, Red Kites
  Cup = knockout: all teams
  Bronze = game: semifinal losers of Cup
  """

const bye_note = "fixtures: note: cup:4: Bronze isn't played: loser of Cup semifinal has a bye\n"

fn with_tool(scene: fn()) {
  scenarios.run(main, autostart: false, files: [("cup", cup)], scene)
}

test "fixtures are printed with placeholders" with scenarios {
  stdout = """
    Autumn Cup

    Round 1
      1  Cup semifinal  Tigers  v  Red Kites

    Round 2
      2  Cup final       Lions  v  winner of Cup semifinal

    """
  with_tool(() => {
    expect run_command("cup") == CommandResult { stdout, stderr: bye_note }
  })
}

test "results fill them in" with scenarios {
  stdout = """
    Autumn Cup

    Round 1
      1  Cup semifinal  Tigers  1-1  Red Kites  3-4 on penalties

    Round 2
      2  Cup final       Lions   v   Red Kites

    """
  with_tool(() => {
    write_file("scores", "1: red kites 1-1 Tigers, 4-3 on penalties\r\n")
    expect run_command("cup scores") == CommandResult { stdout, stderr: bye_note }
  })
}

test "a group's table says how to settle a tie" with scenarios {
  ending = """
    League
               P  W  D  L  GF  GA  GD  Pts
      1st   c  2  2  0  0   4   0  +4    6
      2nd=  a  2  0  1  1   1   3  -2    1
      2nd=  b  2  0  1  1   1   3  -2    1
      To settle 2nd place, add this to the results, best team first:
        tie in League: a, b

    """
  with_tool(() => {
    write_file("league", "teams: a, b, c\nLeague = round robin: all teams")
    write_file("scores", "1: b 0-2 c\n2: c 2-0 a")
    expect run_command("league scores").stdout.contains("League (1 game left)")
    write_file("scores", "1: b 0-2 c\n2: c 2-0 a\n3: a 1-1 b")
    expect run_command("league scores").stdout.ends_with(ending)
    write_file("scores", "1: b 0-2 c\n2: c 2-0 a\n3: a 1-1 b\ntie in League: b, a")
    expect run_command("league scores").stdout.ends_with("3rd  a  2  0  1  1   1   3  -2    1\n")
  })
}

test "final places fill in, and level teams share one" with scenarios {
  ending = """
    Final places
      1st   winner of Cup final
      2nd   loser of Cup final
      3rd=  b
      3rd=  loser of Cup semifinal 1
      5th   e

    """
  with_tool(() => {
    write_file("five", "teams: a, b, c, d, e\nCup = knockout: all teams\nplaces: all in Cup")
    write_file("scores", "1: d 1-0 e\n3: b 0-1 c")
    expect run_command("five scores").stdout.ends_with(ending)
  })
}

test "final places that leave a team out get a note, with or without results" with scenarios {
  format = """
    teams: Lions, Tigers, Bears, Wolves
    Gold = game: seeds 1 to 2
    Blue = game: seeds 3 to 4
    places: 1st to 3rd in Gold, winner of Blue
    """
  stdout = """
    Round 1
      1  Gold  Lions  v  Tigers
      2  Blue  Bears  v  Wolves

    Final places
      1st  winner of Gold
      2nd  loser of Gold
      3rd  winner of Blue

    """
  stderr = """
    fixtures: note: podium:4: Gold has 2 teams, so nobody is 3rd
    fixtures: note: podium:4: final places are given to 3 of the 4 teams

    """
  with_tool(() => {
    write_file("podium", format)
    expect run_command("podium") == CommandResult { stdout, stderr }
    write_file("scores", "1: Lions 1-0 Tigers")
    played = run_command("podium scores")
    expect played.exit_code == 0 and played.stderr == stderr
  })
}

test "a comma at the end of a title is printed, and doesn't carry on" with scenarios {
  with_tool(() => {
    write_file(
      "two",
      """
        teams: Lions, Tigers, Bears, Wolves
        title: Spring Cup,
        Gold = game: seeds 1 to 2
        Blue = game: seeds 3 to 4
        """,
    )
    expect run_command("two") == CommandResult {
      stdout: "Spring Cup,\n\nRound 1\n  1  Gold  Lions  v  Tigers\n  2  Blue  Bears  v  Wolves\n",
    }

    write_file(
      "one",
      """
        Title: Spring Cup, Under 10s,  # draft
        teams: Lions,
          Tigers
        Gold = game: Lions,
          Tigers
        """,
    )
    expect run_command("one") == CommandResult {
      stdout: "Spring Cup, Under 10s,\n\nRound 1\n  1  Gold  Lions  v  Tigers\n",
    }
  })
}

test "each exit code" with scenarios {
  with_tool(() => {
    write_file("bad", "teams: a, b\nFinal = game: a, a")
    expect run_command("bad")
      == CommandResult { exit_code: 1, stderr: "fixtures: bad:2: a is listed twice\n" }
    write_file("scores", "\n9: Lions 1-0 Tigers")
    expect run_command("cup scores") == CommandResult {
      exit_code: 1,
      stderr: bye_note + "fixtures: scores:2: there's no game 9\n",
    }

    expect run_command("cup x").exit_code == 2
    expect run_command("x")
      == CommandResult { exit_code: 2, stderr: "fixtures: \"x\": no such file or folder\n" }
    expect run_command("").exit_code == 2
    expect run_command("--help").stdout.contains("usage")
  })
}

test "a reader that goes away ends the tool with 141" with scenarios {
  with_tool(() => {
    process = start_command("cup")
    process.close_output()
    expect process.wait_for_exit(1m) == 141
  })
}
