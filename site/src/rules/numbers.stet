// Finds the numbers in a text, and compares them with those in its translation.
import unicode
import ./digits { Numerals, western }
import ./language { Both }

const arabic_decimal_mark: Char = '\u{66b}'
const arabic_thousands_mark: Char = '\u{66c}'

pub type Mismatch =
  // Each side's numbers that have no partner on the other side.
  | different(unmatched: Both<List<Text>>)
  // Grammar can explain another order, but so can "2 blankets, 5 mats" for "5 blankets, 2 mats".
  | reordered

pub fn compare(english: Str, arabic: Str) -> Mismatch? {
  claim (result is none) == (numbers_in(english.char_list()) == numbers_in(arabic.char_list()))

  in_english = numbers_in(english.char_list())
  in_arabic = numbers_in(arabic.char_list())
  if in_english == in_arabic { return none }

  unmatched = Both {
    english: without(in_english, in_arabic),
    arabic: without(in_arabic, in_english),
  }

  if unmatched.english.is_empty() and unmatched.arabic.is_empty() { return :reordered }
  :different(unmatched)
}

// Rewriting a text's digits never changes its numbers, so it can't raise a flag or hide one.
pub proof fn numerals_make_no_difference(text: [Char], numerals: Numerals) {
  claim numbers_in(text.map(char => numerals.digit(char))) == numbers_in(text)
}

// Returns the numbers in reading order, each spelled so that equal numbers are equal texts.
pub fn numbers_in(text: [Char]) -> List<Text> { scan(text.map(western)) }

fn scan(text: [Char]) -> List<Text> {
  // Pasted text often has invisible direction marks, even between two digits.
  chars = text.filter(char => not unicode.is_default_ignorable(char))
  var numbers = List<Text>(), number = ""
  for at, char in chars {
    if char.is_digit() {
      number.push_char(char)
    } else if not number.is_empty() and separator(char, chars[at + 1..]) is some(spelling) {
      number.add(spelling)
    } else {
      if not number.is_empty() { numbers.push(tidy(replace(edit number, ""))) }
      if is_number_sign(char) { numbers.push("{char}") }
    }
  }

  if not number.is_empty() { numbers.push(tidy(number)) }
  numbers
}

// Returns the standard spelling of a mark that follows a digit, or none if it ends the number.
fn separator(mark: Char, rest: [Char]) -> Text? {
  digits_after = rest.find_where(char => not char.is_digit()) else rest.size
  match mark {
    _ if digits_after == 0 => none
    ',' | numbers.arabic_thousands_mark if digits_after == 3 => ""
    '.' | ',' | numbers.arabic_decimal_mark => "."
    ':' => ":"
    else => none
  }
}

// Fractions such as ½, Roman numerals such as Ⅳ and circled numbers are each one character.
fn is_number_sign(char: Char) -> Bool { char is '¼'..='¾' | '⅐'..='ⅿ' | '①'..='⑳' }

// Drops the zeros that mean nothing, as in 09:00 and 2.50. A longer number keeps its first zero,
// since it may be a phone number or a card's.
fn tidy(number: Str) -> Text {
  var rest = number.strip_suffix(":00") else number
  if rest.bytes.count(byte => byte == '.') == 1 and not rest.has(':') {
    while rest.strip_suffix("0") is some(shorter) { rest = shorter }
    rest = rest.strip_suffix(".") else rest
  }

  leading_digits = rest.bytes.find_where(byte => not byte.is_digit()) else rest.size
  if leading_digits == 2 { rest.strip_prefix("0") else rest } else { rest }
}

// Each of `others` cancels one equal number, so a number that's written twice needs two partners.
fn without(numbers: [Text], others: [Text]) -> List<Text> {
  var left: List<Text> = copy numbers
  for other in others {
    if left.find(other) is some(at) { _ = left.remove(at) }
  }

  left
}
