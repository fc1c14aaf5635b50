// What format files and results files share: lines, comments, names and messages.
import printf
import unicode

// A mistake that stops the program, or a note that doesn't.
pub data Message { line: Int, text: Text }

// `text` has no comment, and has one space between words. It carries on as far as `last_number`.
pub data Line { number: Int, last_number: Int, text: Text }

pub fn Line.mistake(self, text: Str) -> Message { Message { line: @number, text } }

// `text` begins with the #, and has one space between words.
pub data Comment { line: Int, text: Text }

// A comment is never refused, so it may have control characters.
pub fn Comment.note(self) -> Message {
  Message { line: @line, text: "\"{printf.replace_control_chars(@text)}\" is read as a comment" }
}

// Leaves out blank lines. A line that ends with a comma is joined to the next, unless it
// `stands_alone`.
pub fn lines(file: Str, stands_alone: fn(Str) -> Bool = no_line) -> List<Line> {
  text = plain_text(file)
  var found = List<Line>(), may_carry_on = false
  for index, raw in text.lines() {
    line = Line { number: index + 1, last_number: index + 1, text: cut_comment(raw).0 }
    if line.text.is_empty() { continue }
    if line.text.char_list().any(char => char.is_unsafe_to_print()) {
      fail line.mistake("this line has a control character in it")
    }

    if may_carry_on and edit found.last() is some(previous) and previous.text.ends_with(",") {
      previous.text.add(" {line.text}")
      previous.last_number = line.number
    } else {
      may_carry_on = not stands_alone(line.text)
      found.push(line)
    }
  }

  found
}

pub fn no_line(_line: Str) -> Bool { false }

pub fn comments(file: Str) -> List<Comment> {
  text = plain_text(file)
  var found = List<Comment>()
  for index, raw in text.lines() {
    if raw.has('#') and cut_comment(raw).1 is some(comment) {
      found.push(Comment { line: index + 1, text: comment })
    }
  }

  found
}

// Drops any byte-order mark, and turns each of Unicode's other line breaks into LF.
fn plain_text(file: Str) -> Text {
  var text: Text = file.trim_prefix("\u{feff}")
  for ending in ["\r\n", "\r", "\u{b}", "\u{c}", "\u{85}", "\u{2028}", "\u{2029}"] {
    text = text.replace(ending, "\n")
  }

  text
}

// After the start of a line, a comment's # has to stand alone, so that a team can be "Tigers #2".
fn cut_comment(line: Str) -> (Text, Text?) {
  words = unicode.words(line)
  if unicode.trim(line).starts_with("#") { return ("", words.join(" ")) }
  start = words.find_where(word => word == "#") else return (words.join(" "), none)
  (words[..start].join(" "), words[start..].join(" "))
}

// Names are compared by this, so that capitals don't matter. English pairs I with i, while Turkish
// pairs I with ı and İ with i, so all four count as one letter.
pub fn key(name: Str) -> Text { without_dots_on_i(unicode.name_key(name.replace("ı", "i"))) }

const dot_above = '\u{307}'

// In small letters, İ becomes an i and a separate dot, which may come after other accents.
fn without_dots_on_i(take name: Text) -> Text {
  if name.bytes.is_ascii() { return name }
  var kept = "", is_on_i = false
  for char in unicode.nfd(name).char_list() {
    if unicode.category(char) != :nonspacing_mark { is_on_i = char == 'i' }
    if not (is_on_i and char == dot_above) { kept.push_char(char) }
  }

  kept
}

// A whole number from 1 up, in digits alone.
pub fn counting_number(word: Str) -> Size? {
  number = try Size.of(try word.parse_digits(10))
  if number > 0 { number } else { none }
}
