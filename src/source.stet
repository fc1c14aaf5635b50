// What format files and results files share: lines, comments, names and messages.
import printf
import unicode

// A mistake that stops the program, or a note that doesn't.
pub data Message { line: Int, text: Text }

// `text` has no comment, and has one space between words. `comments` are those from the line's
// start to its end, wherever it carries on to. If nothing follows its last comma, that's the file's
// end.
pub data Line { number: Int, text: Text, comments: List<Comment> = [] }

pub fn Line.mistake(self, text: Str) -> Message { Message { line: @number, text } }

// `text` begins with the #, and has one space between words.
pub data Comment { line: Int, text: Text }

// A comment is never refused, so it may have control characters.
pub fn Comment.note(self) -> Message {
  Message { line: @line, text: "\"{printf.replace_control_chars(@text)}\" is read as a comment" }
}

// Leaves out blank lines. A line that ends with a comma is joined to the next, unless it
// `stands_alone`.
pub fn lines(file: Str, stands_alone: fn(Str) -> Bool = no_line) -> List<Line> {
  plain = plain_text(file)
  var found = List<Line>(), carries_on = false
  for index, raw in plain.lines() {
    number = index + 1
    Parts { text, comment } = take cut_comment(raw)
    if text.is_empty() and not carries_on { continue }
    if text.char_list().any(char => char.is_unsafe_to_print()) {
      fail Message { line: number, text: "this line has a control character in it" }
    }

    if not carries_on {
      carries_on = text.ends_with(",") and not stands_alone(text)
      found.push(Line { number, text })
    } else if not text.is_empty() {
      carries_on = text.ends_with(",")
      found[found.size - 1].text.add(" {text}")
    }

    if comment is some(remark) {
      found[found.size - 1].comments.push(Comment { line: number, text: remark })
    }
  }

  found
}

pub fn no_line(_line: Str) -> Bool { false }

// Every comment, even in a file that `lines` refuses.
pub fn comments(file: Str) -> List<Comment> {
  text = plain_text(file)
  var found = List<Comment>()
  for index, raw in text.lines() {
    if raw.has('#') and cut_comment(raw).comment is some(comment) {
      found.push(Comment { line: index + 1, text: comment })
    }
  }

  found
}

// Drops any byte-order mark, and turns each of Unicode's other line breaks into LF.
fn plain_text(file: Str) -> Text {
  var text: Text = file.trim_prefix("\u{feff}")
  for ending in ["\r\n", "\r", "\u{b}", "\u{c}", "\u{85}", "\u{2028}", "\u{2029}"] {
    text = text.replace(ending, "\n")
  }

  text
}

data Parts { text: Text, comment: Text? = none }

// After the start of a line, a comment's # has to stand alone, so that a team can be "Tigers #2".
fn cut_comment(line: Str) -> Parts {
  words = unicode.words(line)
  if unicode.trim(line).starts_with("#") { return Parts { text: "", comment: words.join(" ") } }
  start = words.find_where(word => word == "#") else return Parts { text: words.join(" ") }
  Parts { text: words[..start].join(" "), comment: words[start..].join(" ") }
}

// Names are compared by this, so that capitals don't matter. English pairs I with i, while Turkish
// pairs I with ı and İ with i, so all four count as one letter.
pub fn key(name: Str) -> Text { without_dots_on_i(unicode.name_key(name.replace("ı", "i"))) }

const dot_above = '\u{307}'

// In small letters, İ becomes an i and a separate dot, which may come after other accents.
fn without_dots_on_i(take name: Text) -> Text {
  if name.bytes.is_ascii() { return name }
  var kept = "", is_on_i = false
  for char in unicode.nfd(name).char_list() {
    if unicode.category(char) != :nonspacing_mark { is_on_i = char == 'i' }
    if not (is_on_i and char == dot_above) { kept.push_char(char) }
  }

  kept
}

// A whole number from 1 up, in digits alone.
pub fn counting_number(word: Str) -> Size? {
  number = try Size.of(try word.parse_digits(10))
  if number > 0 { number } else { none }
}
