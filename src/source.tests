// How a file is cut into lines, and how names are compared wherever they're used.
import server/scenarios { CommandResult }
import ./helpers { compiled, mistake, pool }
import ./main { run_with, with_tool }
import ./progress { apply }
import ./report
import ./results

test "comments and blank lines go, and a comma continues a line" {
  expect lines("\u{feff}#note\r\n a,  # one\n\n\tTigers  #2\nc") == [
    Line { number: 2, text: "a, Tigers #2", comments: [Comment { line: 2, text: "# one" }] },
    Line { number: 5, text: "c" },
  ]
  expect lines("a\nb\u{1b}[0m") fails Message { line: 2, .. }
}

test "a line has the comments as far as it carries on, and no others" {
  found = lines("# 1\na, # 2\n# 3\n\nb # 5\n# 6\nc,\n# 8")
  expect found.map(line => line.comments.map(comment => comment.line)) == [[2, 3, 5], [8]]
}

test "each of Unicode's line breaks ends a line, and its comment" {
  ending = each("\n", "\r\n", "\r", "\u{b}", "\u{c}", "\u{85}", "\u{2028}", "\u{2029}")
  expect lines(["# note", "a # note", "", "b,", "c", "d"].join(ending)) == [
    Line { number: 2, text: "a", comments: [Comment { line: 2, text: "# note" }] },
    Line { number: 4, text: "b, c" },
    Line { number: 6, text: "d" },
  ]
}

type Casing = as_written | english_upper | english_lower | turkish_upper | turkish_lower

fn Casing.of(self, name: Str) -> Text {
  match self {
    :as_written => name
    :english_upper => unicode.upper(name)
    :english_lower => unicode.lower(name)
    :turkish_upper => unicode.upper(name.replace("i", "İ"))
    :turkish_lower =>
      unicode.lower(name.replace("I\u{307}", "i").replace("İ", "i").replace("I", "ı"))
  }
}

test "no letter changes a name by changing its case, with or without an accent" {
  (first, second) = (each(Casing.all), each(Casing.all))
  letters = unicode.case_pairs().filter_map(code => Char.of(u32(code))).map(char => "{char}")
  accents = ["", "\u{302}", "\u{307}", "\u{323}", "\u{328}\u{301}"]
  for name in letters + ["I", "i", "İ", "ı"].flat_map(base => accents.map(mark => "{base}{mark}")) {
    expect key(second.of(first.of(name))) == key(name)
    expect key(second.of(unicode.nfd(first.of(name)))) == key(name)
  }
}

test "other accents and dots still tell names apart" {
  names = ["i", "í", "î", "ï", "ị", "ii", "l", "iz", "iż", "ie", "iė", "Kadıköy", "Kadıkoy"]
  expect Set.of(names.map(name => key(name))).size == names.size
}

// The page for a team and stages that are called `name` once, and `written` everywhere else.
fn page_with(name: Str, written: Str) -> Text {
  tournament = compiled("""
    teams: {name}, b, c, d
    {name} pool, B = round robin: {written}, b, c, d
    {name} overall = ranking: 1st in {written} pool, 1st in B
    {name} cup = knockout after {written} pool: all in {written} overall, 2nd in B
    places: winner of {written} cup final
    """)
  file = """
    1: {written} 0-0 d
    2: b 0-0 c
    tie in {written} pool: {written}, d
    tie in B: b, c
    tie in {written} overall: {written}, b
    3: b 1-0 c
    4: b 0-1 {written}
    """
  report.page(tournament, apply(tournament, results.parse(file)))
}

test "a name is the same in any case wherever it's compared, and is printed as it was given" {
  name = each("Kadıköy", "İzmir", "IĞDIR", "Işık", "Lions", "I\u{307}nönü", "Millî", "Weiß")
  written = each(Casing.all).of(name)
  expect page_with(name, written) == page_with(name, name)
  expect page_with(name, written).ends_with("1st  {name}\n")
  expect mistake("teams: {name}, {written}", "") == "1: two teams are called \"{written}\""
  expect mistake("teams: a, b\n{name}, {written} = game: a, b", "")
    == "2: there's already a stage or a game called \"{written}\""
  expect mistake("{pool}{name} = ranking: all in Pool", "tie in {written}: Lions, Tigers")
    .starts_with("1: the ranking \"{written}\" has no tie")
}

test "a team's name is refused if it would read as a placeholder in another case" {
  name = each("wınner of Pool", "WİNNER OF POOL", "1st ın Pool", "All İn Pool", "ſeed 1")
  expect mistake("teams: a, b, {name}\nPool = round robin: a, b", "")
    == "1: \"{name}\" can't be a team's name, since it reads as a placeholder"
}

test "a name in Turkish capitals is the same name" with scenarios {
  with_tool(() => {
    expect run_with("teams: Kadıköy, İzmir\nFinal = game: all teams\n", "1: KADIKÖY 2-1 izmir\n")
      == CommandResult { stdout: "Round 1\n  1  Final  Kadıköy  2-1  İzmir\n" }
    expect run_with("teams: Kadıköy, KADIKÖY\nFinal = game: all teams\n", "") == CommandResult {
      exit_code: 1,
      stderr: "fixtures: format:1: two teams are called \"KADIKÖY\"\n",
    }
  })
}
