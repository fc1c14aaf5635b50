// Reads a format file. Names are looked up later, when it's expanded.
import ./entry { Entry }
import ./layout { Kind }
import ./schedule { FieldCount, max_fields }
import ./source { Line, Message, counting_number, key }

// A line such as "East, West = knockout after League: all teams".
pub data StageLine {
  line: Int,
  names: List<Text>,
  kind: Kind,
  after: List<Text>,
  entries: List<Entry>,
}

pub data Format {
  title: Text? = none,
  teams: List<Text> = [],
  teams_line: Int = 1,
  stages: List<StageLine> = [],
  places: List<Entry> = [],  // the whole tournament's finishing order
  places_line: Int = 1,
  fields: FieldCount? = none,
}

pub fn parse(file: Str) -> Format {
  var format = Format {}, headings = Set<Text>()
  for line in source.lines(file, stands_alone: is_title) {
    (head, some(body)) = line.text.cut(':') else fail unrecognized(line)
    if head.cut('=') is (names, some(how)) {
      format.stages.push(stage_line(line, names, how, body))
      continue
    }

    heading = head.trim().lower_ascii()
    if not headings.add(heading) { fail line.mistake("there's already a \"{heading}:\" line") }
    match heading {
      "title" => format.title = "{body.trim()}"
      "teams" => {
        format.teams = team_names(line, body)
        format.teams_line = line.number
      }
      "places" => {
        format.places = entries(line, body)
        format.places_line = line.number
      }
      "fields" => format.fields = field_count(line, body)
      else => fail unrecognized(line)
    }
  }

  if format.teams.is_empty() {
    fail Message { line: 1, text: "a format needs a line like \"teams: Lions, Tigers, Bears\"" }
  }

  if format.stages.is_empty() {
    fail Message { line: 1, text: "a format needs a stage, like \"Cup = knockout: all teams\"" }
  }

  format
}

// A comment among the teams that begins with a number may have been meant as part of a name.
pub fn comment_notes(file: Str) -> List<Message> {
  lines = source.lines(file, stands_alone: is_title)
  teams = lines.first_where(line => has_heading(line.text, "teams")) else return []
  runs_to_end = teams.text.ends_with(",")
  source.comments(file)
    .filter(comment => comment.line >= teams.number)
    .filter(comment => comment.line <= teams.last_number or runs_to_end)
    .filter(comment => comment.text[1..].trim_start().get(0) is some('0'..='9'))
    .map(comment => comment.note())
}

fn is_title(line: Str) -> Bool { has_heading(line, "title") }

fn has_heading(line: Str, heading: Str) -> Bool {
  line.cut(':').0.trim().equals_no_case_ascii(heading)
}

fn unrecognized(line: Line) -> Message {
  line.mistake(
    "expected \"title:\", \"teams:\", \"places:\", \"fields:\" or a stage, "
      + "like \"Cup = knockout: all teams\""
  )
}

fn field_count(line: Line, text: Str) -> FieldCount {
  if counting_number(text.trim()) is some(number) and number <= max_fields { return number }
  fail line.mistake("\"fields:\" needs a whole number from 1 to {max_fields}")
}

fn comma_list(line: Line, text: Str) -> List<Text> {
  items = text.split(',').map(item => "{item.trim()}")
  if items.any(item => item.is_empty()) {
    fail line.mistake("a name is missing, or there's a spare comma")
  }

  if items.first_where(item => item.words().has("#")) is some(name) {
    fail line.mistake("\"{name}\" can't be a name, since its # would start a comment")
  }

  items
}

fn entries(line: Line, text: Str) -> List<Entry> {
  comma_list(line, text).map(item => entry.parse(item))
}

fn team_names(line: Line, text: Str) -> List<Text> {
  names = comma_list(line, text)
  var seen = Set<Text>()
  for name in names {
    if name.has(':') {
      fail line.mistake(
        "\"{name}\" can't be a team's name, since it has a colon. Is there a spare comma before it?"
      )
    }

    // This goes by the key, since a later line may write the name in another case.
    if entry.parse(key(name)) is not :team(_) {
      fail line.mistake("\"{name}\" can't be a team's name, since it reads as a placeholder")
    }

    if not seen.add(key(name)) { fail line.mistake("two teams are called \"{name}\"") }
  }

  names
}

fn stage_line(line: Line, names: Str, how: Str, entrants: Str) -> StageLine {
  words = how.words().list()
  after_at = words.find_where(word => word.equals_no_case_ascii("after"))
  keyword = words[..after_at else words.size].join(" ")
  kind = Kind.all.first_where(each => each.keyword.equals_no_case_ascii(keyword)) else {
    kinds = Kind.all.map(each => each.keyword).join(", ")
    fail line.mistake("\"{keyword}\" isn't a kind of stage. The kinds are: {kinds}")
  }

  StageLine {
    line: line.number,
    names: comma_list(line, names),
    kind,
    after: if after_at is some(at) { comma_list(line, words[at + 1..].join(" ")) } else { [] },
    entries: entries(line, entrants),
  }
}
