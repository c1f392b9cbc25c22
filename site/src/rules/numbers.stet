// Finds the numbers in a text, and compares them with those in its translation.
import unicode
import ./digits { Numerals, western }
import ./language { Both }
import ./sentence { split_at_phones }

const arabic_decimal_mark: Char = '\u{66b}'
const arabic_thousands_mark: Char = '\u{66c}'

pub type Mismatch =
  // Each side's numbers that have no partner on the other side.
  | different(unmatched: Both<List<Text>>)
  // Grammar can explain another order, but so can "2 blankets, 5 mats" for "5 blankets, 2 mats".
  | reordered

pub fn compare(english: Str, arabic: Str) -> Mismatch? {
  claim (result is none) == (numbers_in(english.char_list()) == numbers_in(arabic.char_list()))

  // No digit from 1 to 9 differs, or is out of place, without a flag.
  claim if result is none {
    nonzero_digits_in(english.char_list()) == nonzero_digits_in(arabic.char_list())
  }

  mismatch_of(numbers_in(english.char_list()), numbers_in(arabic.char_list()))
}

// Every zero of a phone number is dialed, so each of its groups needs the very same partner.
pub fn compare_phones(english: Str, arabic: Str) -> Mismatch? {
  if has_phones_of(english, arabic) and has_phones_of(arabic, english) { return none }
  mismatch_of(digit_groups(english), digit_groups(arabic))
}

fn has_phones_of(text: Str, partner: Str) -> Bool {
  groups = digit_groups(text)
  split_at_phones(partner).all(span => {
    if not span.kind.is_dialed { return true }
    phone = digit_groups(span.text)
    List.filled_by(groups.size, at => at).any(at => groups[at..].first_items(phone.size) == phone)
  })
}

fn digit_groups(text: Str) -> List<Text> {
  chars = text.char_list().map(western).filter(is_visible)
  chars
    .split_where(char => not char.is_digit())
    .filter(group => not group.is_empty())
    .map(group => Text.from_chars(group))
}

fn mismatch_of(in_english: [Text], in_arabic: [Text]) -> Mismatch? {
  if in_english == in_arabic { return none }

  unmatched = Both {
    english: without(in_english, in_arabic),
    arabic: without(in_arabic, in_english),
  }

  if unmatched.english.is_empty() and unmatched.arabic.is_empty() { return :reordered }
  :different(unmatched)
}

// Rewriting a text's digits never changes its numbers, so it can't raise a flag or hide one.
pub proof fn numerals_make_no_difference(text: [Char], numerals: Numerals) {
  claim numbers_in(text.map(char => numerals.digit(char))) == numbers_in(text)
}

// Returns the numbers in reading order, each spelled so that equal numbers are equal texts.
pub fn numbers_in(text: [Char]) -> List<Text> {
  spec seen = text.map(western).filter(char => not unicode.is_default_ignorable(char))
  spec written = written_numbers(seen)
  claim result.size == written.size
    and every at, number in result { is_tidied(written[at], number) }
  claim result.flat_map(number => nonzero_digits(number)) == nonzero_digits_in(text)

  found = scan(text.map(western).filter(is_visible))
  numbers = found.map(number => tidy(number))
  prove every at in 0..found.size { nonzero_digits(numbers[at]) == nonzero_digits(found[at]) } by {
    tidying_drops_only_zeros(found[at], numbers[at])
  }

  proof flat_map_same(numbers, it => nonzero_digits(it), found, it => nonzero_digits(it))
  proof filter_flat_map(text.map(western), is_visible, char => nonzero_digits("{char}"))
  numbers
}

// Pasted text often has invisible direction marks, even between two digits.
fn is_visible(char: Char) -> Bool { not unicode.is_default_ignorable(char) }

fn scan(chars: [Char]) -> List<Text> {
  claim result == written_numbers(chars)
  claim result.flat_map(number => nonzero_digits(number))
    == chars.flat_map(char => nonzero_digits("{char}"))

  var numbers = List<Text>(), number = ""
  spec var done: [u8] = []  // What was read before `number`.
  for at, char in chars {
    invariant numbers.flat_map(it => nonzero_digits(it)) + nonzero_digits(number)
      == chars[..at].flat_map(it => nonzero_digits("{it}"))
    invariant not number.has(' ')
    invariant number.is_empty()
      == not (at > 0
        and (chars[at - 1] is '0'..='9'
          or is_inner_mark(chars, at - 1)
          or is_bare_point(chars, at - 1)))
    invariant pieces(done) == numbers
    invariant " ".bytes + readings(chars, at) == done + " ".bytes + number.bytes

    prove readings(chars, at + 1) == readings(chars, at) + reading(chars, at)

    if char.is_digit() {
      number.push_char(char)
    } else if not number.is_empty() and separator(char, chars[at + 1..]) is some(spelling) {
      prove reading(chars, at) == spelling
      number.add(spelling)
    } else if begins_fraction(chars, at) {
      number.add("0.")
    } else {
      prove not is_inner_mark(chars, at)
      proof one_more_piece(done, number)
      spec done = done + " ".bytes + number.bytes
      if not number.is_empty() { numbers.push(replace(edit number, "")) }
      if is_number_sign(char) {
        proof one_more_piece(done, "{char}")
        spec done = done + " {char}".bytes
        numbers.push("{char}")
      }
    }
  }

  proof one_more_piece(done, number)
  proof parts_join([], ' ', readings(chars, chars.size))
  if not number.is_empty() { numbers.push(number) }
  numbers
}

// Returns the standard spelling of a mark that follows a digit, or none if it ends the number.
fn separator(mark: Char, rest: [Char]) -> Text? {
  digits_after = rest.find_where(char => not char.is_digit()) else rest.size
  match mark {
    _ if digits_after == 0 => none
    ',' | numbers.arabic_thousands_mark if digits_after == 3 => ""
    '.' | ',' | numbers.arabic_decimal_mark => "."
    ':' => ":"
    else => none
  }
}

// The point of .5 does, and that of No.5 doesn't.
fn begins_fraction(chars: [Char], at: Int) -> Bool {
  chars[at] is '.' | numbers.arabic_decimal_mark
    and chars.get(at + 1) is some('0'..='9')
    and (at == 0 or chars[at - 1] is ' ' | '\u{a0}' | '\n' | '(')
}

// Fractions such as ½, Roman numerals such as Ⅳ, and raised, lowered or circled numbers are each
// one character.
fn is_number_sign(char: Char) -> Bool {
  char is '¼'..='¾' | '⅐'..='↉'
    or char is '⁰' | '¹' | '²' | '³' | '⁴'..='⁹' | '₀'..='₉'
    or char is '①'..='⒛' | '⓪'..='⓿' | '❶'..='➓'
}

// Drops the zeros that mean nothing, as in 09:00 and 9.00. Those of 15.10 may make it October, and
// a longer number keeps its first zero, since it may be a phone number or a card's.
fn tidy(number: Str) -> Text {
  claim is_tidied(number, result)

  rest = number[..needless_mark(number) else number.size]
  leading_digits = rest.bytes.find_where(byte => not byte.is_digit()) else rest.size
  if leading_digits == 2 { rest.strip_prefix("0") else rest } else { rest }
}

// Finds the last mark, if only zeros follow it. A second point may be between thousands, as in
// 1.500.000, so its zeros count.
fn needless_mark(number: Str) -> Int? {
  mark = try number.bytes.find_last_where(byte => byte != '0')
  is_first_point = number[mark] == '.' and not number.bytes[..mark].has('.')
  if mark + 1 < number.size and (number[mark] == ':' or is_first_point) { mark } else { none }
}

// Each of `others` cancels one equal number, so a number that's written twice needs two partners.
fn without(numbers: [Text], others: [Text]) -> List<Text> {
  var left: List<Text> = copy numbers
  for other in others {
    if left.find(other) is some(at) { _ = left.remove(at) }
  }

  left
}

// The rest says what a number is, apart from the code that finds them.

// Each character is read by itself, and the numbers are what's left between the spaces.
spec fn written_numbers(chars: [Char]) -> [[u8]] { pieces(readings(chars, chars.size)) }

spec fn readings(chars: [Char], count: Int) -> [u8] {
  range_list(0, count).flat_map(at => reading(chars, at))
}

spec fn reading(chars: [Char], at: Int) -> [u8] {
  match chars.get(at) else ' ' {
    '0'..='9' => "{chars[at]}"
    '²' | '³' | '¹' | '¼'..='¾' | '⁰' | '⁴'..='⁹' | '₀'..='₉' | '⅐'..='↉' => " {chars[at]} "
    '①'..='⒛' | '⓪'..='⓿' | '❶'..='➓' => " {chars[at]} "
    _ if is_bare_point(chars, at) => "0."
    _ if not is_inner_mark(chars, at) => " "
    ':' => ":"
    ',' | '\u{66c}' if has_three_digits_after(chars, at) => ""
    else => "."
  }
}

spec fn is_inner_mark(chars: [Char], at: Int) -> Bool {
  is_digit_at(chars, at - 1) and is_digit_at(chars, at + 1) and match chars.get(at) else ' ' {
    ':' | '.' | ',' | '\u{66b}' => true
    '\u{66c}' => has_three_digits_after(chars, at)
    else => false
  }
}

// A point that begins a word, as in .5, stands for "0.".
spec fn is_bare_point(chars: [Char], at: Int) -> Bool {
  chars.get(at) is some('.' | '\u{66b}')
    and is_digit_at(chars, at + 1)
    and chars.get(at - 1) is none | some(' ' | '\n' | '\u{a0}' | '(')
}

spec fn has_three_digits_after(chars: [Char], at: Int) -> Bool {
  is_digit_at(chars, at + 1)
    and is_digit_at(chars, at + 2)
    and is_digit_at(chars, at + 3)
    and not is_digit_at(chars, at + 4)
}

spec fn is_digit_at(chars: [Char], at: Int) -> Bool { chars.get(at) is some('0'..='9') }

// A number loses the 0 of a pair such as 09. It loses its last mark if only zeros follow that, and
// those zeros with it, unless the mark is a second point. It loses nothing else.
spec fn is_tidied(number: [u8], tidied: [u8]) -> Bool {
  whole_size = number.find_where(byte => not byte.is_digit()) else number.size
  start = if whole_size == 2 and number[0] == '0' { 1 } else { 0 }
  end = start + tidied.size
  whole_size <= end <= number.size
    and number[start..end] == tidied
    and if end < number.size {
      is_needless_mark(number, end)
    } else {
      every at in 0..number.size { not is_needless_mark(number, at) }
    }
}

spec fn is_needless_mark(number: [u8], mark: Int) -> Bool {
  (number[mark] == ':' or (number[mark] == '.' and not number[..mark].has('.')))
    and mark + 1 < number.size
    and every at in mark + 1..number.size { number[at] == '0' }
}

spec fn nonzero_digits(text: [u8]) -> [u8] { text.filter(byte => byte is '1'..='9') }

spec fn nonzero_digits_in(text: [Char]) -> [u8] {
  text.map(western).flat_map(char => nonzero_digits("{char}"))
}

spec fn pieces(text: [u8]) -> [[u8]] { text.parts(' ').filter(piece => piece.size > 0) }

proof fn one_more_piece(text: [u8], piece: [u8]) {
  require not piece.has(' ')
  claim pieces(text + " ".bytes + piece)
    == if piece.size == 0 { pieces(text) } else { pieces(text) + [piece] }
}

proof fn tidying_drops_only_zeros(number: [u8], tidied: [u8]) {
  require is_tidied(number, tidied)
  claim nonzero_digits(tidied) == nonzero_digits(number)
}
