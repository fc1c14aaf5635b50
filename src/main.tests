// Runs the real main on a simulated machine. These tests are about the command itself, and those of
// other subjects borrow `with_tool` and `run_with`.
import server/scenarios { CommandResult, run_command, start_command, write_file }

pub fn with_tool(scene: fn()) { scenarios.run(main, autostart: false, scene: scene) }

// Runs the command on a file called "format", and on one called "scores" if that's given.
pub fn run_with(format: Str, scores: Str? = none) -> CommandResult {
  write_file("format", format)
  lines = scores else return run_command("format")
  write_file("scores", lines)
  run_command("format scores")
}

const cup = """
  title: Autumn Cup
  teams: Lions, Tigers, Red Kites
  Cup = knockout: all teams
  Bronze = game: semifinal losers of Cup
  """

const bye_note = "fixtures: note: format:4: Bronze isn't played: loser of Cup semifinal has a bye\n"

test "fixtures are printed with placeholders" with scenarios {
  stdout = """
    Autumn Cup

    Round 1
      1  Cup semifinal  Tigers  v  Red Kites

    Round 2
      2  Cup final       Lions  v  winner of Cup semifinal

    """
  with_tool(() => {
    expect run_with(cup) == CommandResult { stdout, stderr: bye_note }
  })
}

test "results fill them in" with scenarios {
  stdout = """
    Autumn Cup

    Round 1
      1  Cup semifinal  Tigers  1-1  Red Kites  3-4 on penalties

    Round 2
      2  Cup final       Lions   v   Red Kites

    """
  with_tool(() => {
    expect run_with(cup, "1: red kites 1-1 Tigers, 4-3 on penalties\r\n")
      == CommandResult { stdout, stderr: bye_note }
  })
}

const readme: [u8] = embed "../README.md"
const spring_cup: [u8] = embed "../examples/spring-cup.txt"
const spring_cup_results: [u8] = embed "../examples/spring-cup-results.txt"

fn is_shown_in_readme(text: Str) -> Bool {
  block = text.lines().map(line => if line.is_empty() { "\n" } else { "    {line}\n" }).join("")
  readme.contains("\n\n{block}\n")
}

test "the first example in README.md runs just as it's shown" with scenarios {
  (format, scores) = (spring_cup.utf8_lossy(), spring_cup_results.utf8_lossy())
  expect is_shown_in_readme(format) and is_shown_in_readme(scores)
  with_tool(() => {
    printed = run_with(format, scores)
    expect printed.exit_code == 0 and printed.stderr == "" and is_shown_in_readme(printed.stdout)
  })
}

test "each exit code" with scenarios {
  with_tool(() => {
    expect run_with("teams: a, b\nFinal = game: a, a")
      == CommandResult { exit_code: 1, stderr: "fixtures: format:2: a is listed twice\n" }
    expect run_with(cup, "\n9: Lions 1-0 Tigers") == CommandResult {
      exit_code: 1,
      stderr: bye_note + "fixtures: scores:2: there's no game 9\n",
    }

    expect run_command("format x").exit_code == 2
    expect run_command("x")
      == CommandResult { exit_code: 2, stderr: "fixtures: \"x\": no such file or folder\n" }
    expect run_command("").exit_code == 2
    expect run_command("--help").stdout.contains("usage")
  })
}

test "a reader that goes away ends the tool with 141" with scenarios {
  with_tool(() => {
    write_file("format", cup)
    process = start_command("format")
    process.close_output()
    expect process.wait_for_exit(1m) == 141
  })
}
