// Reads a results file. It's checked against the fixtures later.
import ./source { Line, counting_number }
import ./standings { Score }

pub data Reading { left: Text, goals: Score, right: Text }

// A line such as "7: Lions 1-1 Tigers, 4-3 on penalties". It has several readings if part of a
// team's name looks like a score, as in "Lions 11-12".
pub data ScoreLine { line: Int, readings: List<Reading>, penalties: Score? }

// A line such as "tie in Group A: Lions, Tigers", which puts level teams in order.
pub data TieLine { line: Int, group: Text, order: List<Text> }

pub data Results {
  scores: Map<Size, ScoreLine> = Map(),  // by the game's number
  ties: List<TieLine> = [],
}

const tie_prefix = "tie in "

pub fn parse(file: Str) -> Results {
  var results = Results {}
  for line in source.lines(file) {
    (head, some(body)) = line.text.cut(':') else fail not_a_result(line)
    if head.lower_ascii().starts_with(tie_prefix) {
      order = body.split(',').map(name => "{name.trim()}")
      results.ties.push(TieLine { line: line.number, group: head[tie_prefix.size..].trim(), order })
      continue
    }

    number = counting_number(head.trim()) else fail not_a_result(line)
    if results.scores.get(number) is some(earlier) {
      fail line.mistake("game {number} already has a result, on line {earlier.line}")
    }

    results.scores[number] = score_line(line.number, body) else fail not_a_result(line)
  }

  results
}

// "#1: Lions 2-1 Tigers" may have been meant as game number 1. With a space, it's been taken back.
pub fn comment_notes(file: Str) -> List<source.Message> {
  source.comments(file)
    .filter(comment => comment.text.get(1) is some('0'..='9'))
    .map(comment => comment.note())
}

fn not_a_result(line: Line) -> source.Message {
  line.mistake(
    "expected a result like \"7: Lions 2-1 Tigers\" or \"7: Lions 1-1 Tigers, 4-3 on penalties\""
  )
}

fn score_line(line: Int, text: Str) -> ScoreLine? {
  (game, shootout) = text.cut(',')
  var penalties: Score? = none
  if shootout is some(rest) {
    penalties = try score(try rest.trim().lower_ascii().strip_suffix(" on penalties"))
  }

  words = game.words().list()
  var readings = List<Reading>()
  for at in 1..words.size - 1 {
    goals = score(words[at]) else continue
    readings.push(Reading { left: words[..at].join(" "), goals, right: words[at + 1..].join(" ") })
  }

  if readings.is_empty() { none } else { ScoreLine { line, readings, penalties } }
}

fn score(word: Str) -> Score? {
  (home, away) = word.cut('-')
  Score { home: try goal_count(home), away: try goal_count(try away) }
}

fn goal_count(digits: Str) -> u32? { u32.of(try digits.parse_digits(10)) }
