// Reads a format file. Names are looked up later, when it's expanded.
import ./entry { Entry }
import ./layout { Kind }
import ./schedule { FieldCount, max_fields }
import ./source { Line, Message, counting_number, key }

// A line such as "East, West = knockout after League: all teams".
pub data StageLine {
  line: Int,
  names: List<Text>,
  kind: Kind,
  after: List<Text>,
  entries: List<Entry>,
}

pub data Format {
  title: Text? = none,
  teams: List<Text> = [],
  teams_line: Int = 1,
  stages: List<StageLine> = [],
  places: List<Entry> = [],  // the whole tournament's finishing order
  places_line: Int = 1,
  fields: FieldCount? = none,
}

type Heading = title | teams | places | fields

// What comes before the line's colon, or the whole line if it has lost that.
fn heading_of(line: Str) -> Heading? {
  (head, _) = line.cut(':')
  Heading.from_name(head.trim().lower_ascii())
}

// A title never carries on, so that it can end with a comma.
pub fn lines_of(file: Str) -> List<Line> {
  source.lines(file, stands_alone: line => heading_of(line) == :title)
}

pub fn parse(lines: [Line]) -> Format {
  var format = Format {}, headings = Set<Heading>()
  for line in lines {
    (head, some(body)) = line.text.cut(':') else fail unrecognized(line)
    if head.cut('=') is (names, some(how)) {
      format.stages.push(stage_line(line, names, how, body))
      continue
    }

    heading = heading_of(line.text) else fail unrecognized(line)
    if not headings.add(heading) {
      fail line.mistake("there's already a \"{heading.name}:\" line")
    }

    match heading {
      :title => format.title = "{body.trim()}"
      :teams => {
        format.teams = team_names(line, body)
        format.teams_line = line.number
      }
      :places => {
        format.places = entries(line, body)
        format.places_line = line.number
      }
      :fields => format.fields = field_count(line, body)
    }
  }

  if format.teams.is_empty() {
    fail Message { line: 1, text: "a format needs a line like \"teams: Lions, Tigers, Bears\"" }
  }

  if format.stages.is_empty() {
    fail Message { line: 1, text: "a format needs a stage, like \"Cup = knockout: all teams\"" }
  }

  format
}

// A comment among the teams that begins with a number may have been meant as part of a name. This
// is apart from `parse`, since a format that's refused gets its notes too.
pub fn comment_notes(lines: [Line]) -> List<Message> {
  teams = lines.first_where(line => heading_of(line.text) == :teams) else return []
  teams.comments
    .filter(comment => comment.text[1..].trim_start().get(0) is some('0'..='9'))
    .map(comment => comment.note())
}

fn unrecognized(line: Line) -> Message {
  line.mistake(
    "expected \"title:\", \"teams:\", \"places:\", \"fields:\" or a stage, "
      + "like \"Cup = knockout: all teams\""
  )
}

fn field_count(line: Line, text: Str) -> FieldCount {
  if counting_number(text.trim()) is some(number) and number <= max_fields { return number }
  fail line.mistake("\"fields:\" needs a whole number from 1 to {max_fields}")
}

fn comma_list(line: Line, text: Str) -> List<Text> {
  items = text.split(',').map(item => "{item.trim()}")
  if items.any(item => item.is_empty()) {
    fail line.mistake("a name is missing, or there's a spare comma")
  }

  if items.first_where(item => item.words().has("#")) is some(name) {
    fail line.mistake("\"{name}\" can't be a name, since its # would start a comment")
  }

  items
}

fn entries(line: Line, text: Str) -> List<Entry> {
  comma_list(line, text).map(item => entry.parse(item))
}

fn team_names(line: Line, text: Str) -> List<Text> {
  names = comma_list(line, text)
  var seen = Set<Text>()
  for name in names {
    if name.has(':') {
      fail line.mistake(
        "\"{name}\" can't be a team's name, since it has a colon. Is there a spare comma before it?"
      )
    }

    // This goes by the key, since a later line may write the name in another case.
    if entry.parse(key(name)) is not :team(_) {
      fail line.mistake("\"{name}\" can't be a team's name, since it reads as a placeholder")
    }

    if not seen.add(key(name)) { fail line.mistake("two teams are called \"{name}\"") }
  }

  names
}

fn stage_line(line: Line, names: Str, how: Str, entrants: Str) -> StageLine {
  words = how.words().list()
  after_at = words.find_where(word => word.equals_no_case_ascii("after"))
  keyword = words[..after_at else words.size].join(" ")
  kind = Kind.all.first_where(each => each.keyword.equals_no_case_ascii(keyword)) else {
    kinds = Kind.all.map(each => each.keyword).join(", ")
    fail line.mistake("\"{keyword}\" isn't a kind of stage. The kinds are: {kinds}")
  }

  StageLine {
    line: line.number,
    names: comma_list(line, names),
    kind,
    after: if after_at is some(at) { comma_list(line, words[at + 1..].join(" ")) } else { [] },
    entries: entries(line, entrants),
  }
}
