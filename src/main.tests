// These tests run the real main on a simulated machine.
import server/scenarios { CommandResult, run_command, start_command, write_file }

const cup = """
  title: Autumn Cup
  teams: Lions, Tigers, Red Kites
  Cup = knockout: all teams
  Bronze = game: semifinal losers of Cup
  """

const bye_note = "fixtures: note: cup:4: Bronze isn't played: loser of Cup semifinal has a bye\n"

fn with_tool(scene: fn()) {
  scenarios.run(main, autostart: false, files: [("cup", cup)], scene)
}

test "fixtures are printed with placeholders" with scenarios {
  stdout = """
    Autumn Cup

    Round 1
      1  Cup semifinal  Tigers  v  Red Kites

    Round 2
      2  Cup final       Lions  v  winner of Cup semifinal

    """
  with_tool(() => {
    expect run_command("cup") == CommandResult { stdout, stderr: bye_note }
  })
}

test "each exit code" with scenarios {
  with_tool(() => {
    write_file("bad", "teams: a, b\nFinal = game: a, a")
    expect run_command("bad")
      == CommandResult { exit_code: 1, stderr: "fixtures: bad:2: a is listed twice\n" }
    expect run_command("x")
      == CommandResult { exit_code: 2, stderr: "fixtures: \"x\": no such file or folder\n" }
    expect run_command("").exit_code == 2
    expect run_command("--help").stdout.contains("usage")
  })
}

test "a reader that goes away ends the tool with 141" with scenarios {
  with_tool(() => {
    process = start_command("cup")
    process.close_output()
    expect process.wait_for_exit(1m) == 141
  })
}
