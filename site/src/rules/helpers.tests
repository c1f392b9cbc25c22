import sim { one_of }
import time { Date }
import ./direction { without_controls }
import ./language { texts }
import ./lines { Setting, Word, break_lines }
import ./notice { Notice }
import ./sentence { split_at_phones }
import ./starters
import ./wording

// The id of the example's line about the gate.
pub const gate = 7

// The example's distribution is on Tuesday 9 March 2027.
pub fn example() -> Notice { starters.example(Date { year: 2027, month: 3, day: 1 }) }

// The example, with the line about the gate rewritten and confirmed.
pub fn example_saying(english: Str, arabic: Str) -> Notice {
  var notice = example()
  notice.apply(:write(gate, :english, english))
  notice.apply(:write(gate, :arabic, arabic))
  notice.apply(:confirm(gate, texts(english, arabic)))
  notice
}

// Puts a random digit in place of each x, and one that isn't 0 or 1 in place of each n. A test can
// give other digits for either to be picked from.
pub fn with_random_digits(pattern: Str, x: Str = "0123456789", n: Str = "23456789") -> Text {
  Text.from_chars(pattern.char_list().map(char => match char {
    'x' => one_of(x.char_list())
    'n' => one_of(n.char_list())
    else => char
  }))
}

pub fn random_digits(count: Int) -> Text { with_random_digits("x".repeat(count)) }

// Shows whatever is held left to right in Arabic between « and ».
pub fn with_holds_shown(text: Str) -> Text {
  text.replace("\u{200f}\u{202d}", "«").replace("\u{202c}\u{200f}", "»")
}

// A Jordanian number, in any mix of the ways in which people write one.
pub fn random_phone() -> Text {
  gaps = [" ", "-", ".", "/", " - ", " / ", "/ "]
  area = one_of(["2", "3", "5", "6", "77", "78", "79"])
  country = one_of(["+962", "+ 962", "00962", "(+962)", "(+ 962)", "+ (962)", "( +962 )"])
  prefix = one_of(["0{area}", "(0{area})", "{country}{one_of(gaps)}{area}", "{country} (0){area}"])
  gap = one_of([" ", "-", ".", "/"])
  local =
    one_of(["nxxxxxx", "nxx{gap}xxxx", "nxx{gap}20xx", "nxxx{gap}xxx", "n xxx xxx", "nxx xx xx"])
  endings = one_of(["/x", "/xx", "/xxxx"]).repeat(Sim.below(4))
  with_random_digits(prefix + one_of(gaps) + local + endings)
}

// The digits of a Jordanian number after its prefix.
pub fn random_national() -> Text {
  one_of(["2", "3", "5", "6", "77", "78", "79"]) + with_random_digits("nxxxxxx")
}

// Cuts digits into groups of any size, with one of `gaps` between each two.
pub fn grouped(digits: Str, gaps: [Str]) -> Text {
  var text = ""
  for at, digit in digits.char_list() {
    if at > 0 and Sim.below(3) == 0 { text.add(one_of(gaps)) }
    text.push_char(digit)
  }

  text
}

pub fn random_spaced_dash() -> Text {
  one_of([" ", "\u{a0}", "  "]) + one_of(["-", "–", "—", "\u{2212}", "\u{640}"]) + " "
}

pub fn phones_in(sentence: Str) -> List<Text> {
  split_at_phones(sentence).filter(span => span.kind.is_held).map(span => span.text)
}

// Every character is half as wide as the type is high.
pub fn typewriter(word: Word) -> Int { word.text.char_count() * 50 }

// An Arabic line as it's set, with « and » around whatever is held left to right, and its bold
// part.
pub fn set_in_arabic(text: Str) -> (Text, Text) {
  setting = Setting { language: :arabic, size: 20, is_bold: false, room: 10_000 }
  words = break_lines(wording.fill(text, :arabic, [], :western), setting, typewriter)[0].words
  whole = words.map(word => word.text).join("")
  bold = words.filter(word => word.is_bold).map(word => word.text).join("")
  (with_holds_shown(whole), without_controls(bold))
}

pub fn random_reference() -> Text {
  groups = List.filled_by(1 + Sim.below(3), _ => one_of(["x", "xx", "xxx", "0xxxxx", "xxC", "AB"]))
  with_random_digits(groups.join("-") + one_of(["C", "-C", "Cxxxxx", "-C-xx"]))
}

// Words of both languages and the signs between them, with or without spaces.
pub fn random_words() -> Text {
  pieces = ["و", "UN", "a.jo/", " ", " ", ":", "-", "/", "(", ")", "[", "]", "(UN)", "[UN]", "(و"]
  List.filled_by(Sim.below(5), _ => one_of(pieces)).join("")
}
