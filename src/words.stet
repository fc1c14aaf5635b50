// English for messages and fixtures.

pub fn ordinal(number: Int) -> Text {
  suffix = match number % 10 {
    _ if 11 <= number % 100 <= 13 => "th"
    1 => "st"
    2 => "nd"
    3 => "rd"
    else => "th"
  }

  "{number}{suffix}"
}

test ordinal {
  1   => "1st"
  2   => "2nd"
  3   => "3rd"
  4   => "4th"
  11  => "11th"
  22  => "22nd"
  113 => "113th"
}
