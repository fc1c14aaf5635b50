// One item in a list of entrants, such as "2nd in Group A" or "round 1 losers of Cup".
import ./source { counting_number }

// Positions that count from 1, with both ends included. Without `last`, it runs to the end.
pub data Span { first: Size, last: Size? }

pub type Side = winners | losers

pub type RoundName = numbered(Size) | quarterfinal | semifinal

pub type Entry =
  | team(Text)
  | seeds(Span)
  | places(Span, stage: Text)
  | result(Side, of: Text, is_singular: Bool)  // of a stage, or of a game by its label
  | round(Side, RoundName, stage: Text)

const everyone = Span { first: 1, last: none }

// Anything that has no other meaning is a team's name.
pub fn parse(text: Str) -> Entry { phrase(text) else :team(text) }

fn phrase(text: Str) -> Entry? {
  lower = text.lower_ascii()
  match lower.words().list() {
    ["all", "teams"] => :seeds(everyone)
    ["all", "in", _, ..] => :places(everyone, after_words(text, 2))
    ["seed", number] => :seeds(try span(number, number, counting_number))
    ["seeds", first, "to", last] => :seeds(try span(first, last, counting_number))
    [place, "in", _, ..] => :places(try span(place, place, place_number), after_words(text, 2))
    [first, "to", last, "in", _, ..] =>
      :places(try span(first, last, place_number), after_words(text, 4))
    [who, "of", _, ..] => :result(try side(who), after_words(text, 2), not who.ends_with("s"))
    ["round", number, who, "of", _, ..] =>
      :round(try side(who), :numbered(try counting_number(number)), after_words(text, 4))
    ["quarterfinal", who, "of", _, ..] => :round(try side(who), :quarterfinal, after_words(text, 3))
    ["semifinal", who, "of", _, ..] => :round(try side(who), :semifinal, after_words(text, 3))
    else => none
  }
}

fn after_words(text: Str, count: Size) -> Text { text.words().list()[count..].join(" ") }

table side(word: Str) -> Side? {
  "winner" or "winners" => :winners
  "loser" or "losers"   => :losers
  else                  => none
}

fn span(from: Str, to: Str, number: fn(Str) -> Size?) -> Span? {
  first = try number(from)
  if to == "last" { return Span { first, last: none } }
  last = try number(to)
  if first <= last { Span { first, last } } else { none }
}

fn place_number(word: Str) -> Size? {
  for suffix in ["st", "nd", "rd", "th"] {
    if word.strip_suffix(suffix) is some(digits) { return counting_number(digits) }
  }

  none
}

test parse {
  "All Teams"                => :seeds(everyone)
  "seed 3"                   => :seeds(Span { first: 3, last: 3 })
  "seeds 3 to last"          => :seeds(Span { first: 3, last: none })
  "all in Group A"           => :places(everyone, "Group A")
  "2nd in Group A"           => :places(Span { first: 2, last: 2 }, "Group A")
  "1st to 4th in League"     => :places(Span { first: 1, last: 4 }, "League")
  "Winner of Cup final"      => :result(:winners, "Cup final", true)
  "losers of Cup"            => :result(:losers, "Cup", false)
  "round 2 losers of Cup"    => :round(:losers, :numbered(2), "Cup")
  "semifinal winners of Cup" => :round(:winners, :semifinal, "Cup")
  "Pride of Leeds"           => :team("Pride of Leeds")
  "1st Avenue"               => :team("1st Avenue")
  "0th in A"                 => :team("0th in A")
  "seeds 4 to 3"             => :team("seeds 4 to 3")
}
