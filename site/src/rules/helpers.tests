import sim { one_of }
import time { Date }
import ./language { texts }
import ./notice { Notice }
import ./starters

// The id of the example's line about the gate.
pub const gate = 7

// The example's distribution is on Tuesday 9 March 2027.
pub fn example() -> Notice { starters.example(Date { year: 2027, month: 3, day: 1 }) }

// The example, with the line about the gate rewritten and confirmed.
pub fn example_saying(english: Str, arabic: Str) -> Notice {
  var notice = example()
  notice.apply(:write(gate, :english, english))
  notice.apply(:write(gate, :arabic, arabic))
  notice.apply(:confirm(gate, texts(english, arabic)))
  notice
}

// Puts a random digit in place of each x, and one that isn't 0 or 1 in place of each n. A test can
// give other digits for either to be picked from.
pub fn with_random_digits(pattern: Str, x: Str = "0123456789", n: Str = "23456789") -> Text {
  Text.from_chars(pattern.char_list().map(char => match char {
    'x' => one_of(x.char_list())
    'n' => one_of(n.char_list())
    else => char
  }))
}

pub fn random_digits(count: Int) -> Text { with_random_digits("x".repeat(count)) }

// Shows whatever is held left to right in Arabic between « and ».
pub fn with_holds_shown(text: Str) -> Text {
  text.replace("\u{200f}\u{202d}", "«").replace("\u{202c}\u{200f}", "»")
}
