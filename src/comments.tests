// Which comments get a note, in either file, and that a comment changes nothing else.
import random
import unicode
import server/scenarios { CommandResult }
import ./helpers { four_ranked }
import ./main { run_with, with_tool }

fn comment_note(file: Str, line: Int, comment: Str) -> Text {
  "fixtures: note: {file}:{line}: \"{comment}\" is read as a comment\n"
}

test "a comment that may hide teams gets a note" with scenarios {
  with_tool(() => {
    expect run_with("teams: Lions, Tigers # 2, Hawks,  Owls\nFinal = game: all teams\n", "")
      == CommandResult {
        stdout: "Round 1\n  1  Final  Lions  v  Tigers\n",
        stderr: comment_note("format", 1, "# 2, Hawks, Owls"),
      }

    expect run_with("teams: Lions,\n  #1 Stars,\n  Bears\nFinal = game: all teams\n", "")
      == CommandResult {
        stdout: "Round 1\n  1  Final  Lions  v  Bears\n",
        stderr: comment_note("format", 2, "#1 Stars,"),
      }
  })
}

test "the note is given even if the format is then refused" with scenarios {
  with_tool(() => {
    expect run_with("teams: Lions, Tigers # 2, Hawks\nFinal = game: Lions, Hawks", "")
      == CommandResult {
        exit_code: 1,
        stderr: comment_note("format", 1, "# 2, Hawks")
          + "fixtures: format:2: \"Hawks\" isn't a team, or a place like \"winner of Group A\"\n",
      }

    expect run_with("Final = game: all teams\nteams: Lions,\n#1 Stars", "") == CommandResult {
      exit_code: 1,
      stderr: comment_note("format", 3, "#1 Stars")
        + "fixtures: format:2: a name is missing, or there's a spare comma\n",
    }
  })
}

test "a teams line that has lost its colon still gets the note" with scenarios {
  with_tool(() => {
    refused = run_with("Teams # 2, Hawks", "")
    expect refused.exit_code == 1
    expect refused.stderr.starts_with(
      comment_note("format", 1, "# 2, Hawks") + "fixtures: format:1: expected"
    )
  })
}

test "a result that's read as a comment gets a note, even if another is then refused"
    with scenarios {
  with_tool(() => {
    expect run_with(
      "teams: Lions, Tigers\nFinal = game: all teams\n",
      "# Saturday\n#1: Lions 2-1 Tigers\n",
    )
      == CommandResult {
        stdout: "Round 1\n  1  Final  Lions  v  Tigers\n",
        stderr: comment_note("scores", 2, "#1: Lions 2-1 Tigers"),
      }

    scores = "#1: Lions 2-0 Wolves\n2: Tigers 1-0 Bears\n3: Lions 1-0 Tigers\n"
    expect run_with(four_ranked, scores) == CommandResult {
      exit_code: 1,
      stderr: comment_note("scores", 1, "#1: Lions 2-0 Wolves")
        + "fixtures: scores:3: game 3 can't have a result yet: "
        + "the results don't yet say who is 1st in Overall\n",
    }
  })
}

// Comments, each with how a note would quote it.
table Remark  | written: Str                | quoted: Str                      | is_numbered: Bool {
  number      | "#1 Stars,"                 | "#1 Stars,"                      | true
  game        | "#9:\ta  2-1 b # or so "    | "#9: a 2-1 b # or so"            | true
  zero        | "#0"                        | "#0"                             | true
  controls    | "#7\u{1b}[31m\u{202e}\u{0}" | "#7\u{fffd}[31m\u{fffd}\u{fffd}" | true
  taken_back  | "# 1: a 2-1 b"              | "# 1: a 2-1 b"                   | true
  wide_gap    | "#\u{a0}\t2nd, \"Owls\","   | "# 2nd, \"Owls\","               | true
  bare        | "#"                         | ""                               | false
  words       | "# seed # 1,"               | ""                               | false
  heading     | "#teams: 1,"                | ""                               | false
  doubled     | "##1"                       | ""                               | false
  signed      | "# -1"                      | ""                               | false
  other_digit | "#٣"                        | ""                               | false
}

data PlacedRemark { line: Int, remark: Remark }

// One file with and without its comments. `numbers` says where the original lines ended up.
data Annotated {
  text: Text = "",
  plain: Text = "",
  remarks: List<PlacedRemark> = [],
  numbers: List<Int> = [],
}

// Puts comments at the ends of the lines, and comments and blank lines around them.
fn annotated(edit rng: random.Rng, lines: [Str]) -> Annotated {
  var padded = copy lines
  for _ in 0..rng.below(12) { padded.insert(rng.below(padded.size + 1), "") }

  var file = Annotated { text: ["", "\u{feff}"][rng.below(2)] }
  ending = ["\n", "\r\n", "\r", "\u{2028}"][rng.below(4)]
  for at, line in padded {
    if not line.is_empty() { file.numbers.push(at + 1) }
    file.text.add(line)
    remark = Remark.all[rng.below(Remark.all.size)]
    can_follow_text = unicode.words(remark.written)[0] == "#"
    if (line.is_empty() or can_follow_text) and rng.below(4) > 0 {
      gap = [" ", "\u{a0}\t", ""][rng.below(2 + Int(line.is_empty()))]
      file.text.add("{gap}{remark.written}")
      file.remarks.push(PlacedRemark { line: at + 1, remark })
    }

    file.text.add(ending)
    file.plain.add("{line}\n")
  }

  file
}

fn comment_notes(file: Str, remarks: [PlacedRemark]) -> Text {
  remarks.map(each => comment_note(file, each.line, each.remark.quoted)).join("")
}

test "a format's comments change nothing, but for a note on each numbered one among the teams" (
  seed: u32,
) with scenarios {
  var rng = random.new(seed)
  above = ["", "title: teams: 1,\n", "Teams = game: a,\nb\nplaces: a,\nb\n"][rng.below(3)]
  teams =
    ["teams: a, b, c\n", "TEAMS : a,\nb,\nc\n", "teams: a,\nb\n", "teams: a,\nA\n"][rng.below(4)]
  below = ["Cup = knockout: a,\nc\n", "Solo = game: c\nfields: 2\n", "d, e\n"][rng.below(3)]
  format = annotated(edit rng, "{above}{teams}{below}".lines())
  first = format.numbers[above.lines().size]
  last = format.numbers[above.lines().size + teams.lines().size - 1]
  noted = format.remarks.filter(each => each.remark.is_numbered and first <= each.line <= last)
  with_tool(() => {
    plain = run_with(format.plain, "")
    expect run_with(format.text, "")
      == CommandResult { ..plain, stderr: comment_notes("format", noted) + plain.stderr }
  })
}

test "comments in the results change nothing, but for a note on each that begins like #1" (
  seed: u32,
) with scenarios {
  var rng = random.new(seed)
  played = "1: Lions 1-1 Wolves\ntie in A: Lions,\nWolves\n2: Tigers 1-0 Bears\n"
  endings = [
    "",
    "3: Lions 1-1 Tigers,\n4-3 on penalties",
    "3: Lions 1-0 Bears",
    "tie in B: Tigers, Bears",
    "Lions won",
    "3: Lions 1-0 Tigers\u{1b}",
  ]
  scores = annotated(edit rng, "{played}{endings[rng.below(endings.size)]}".lines())
  noted = scores.remarks.filter(each => each.remark is :number | :game | :zero | :controls)
  with_tool(() => {
    plain = run_with(four_ranked, scores.plain)
    expect run_with(four_ranked, scores.text)
      == CommandResult { ..plain, stderr: comment_notes("scores", noted) + plain.stderr }
  })
}
