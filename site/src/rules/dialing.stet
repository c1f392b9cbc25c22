// What it takes to dial a number, in Jordan or abroad: its prefix, and how many digits follow that.
// This also reads a shared phone number from its field.
import unicode
import ./digits { is_digit, western }
import ./figures { is_time_or_full_date }
import ./groups {
  could_begin_number, ends_in_digit, first_group, gap_size, group_size, has_no_words, in_western,
  is_dash, is_space, is_underscore_for_dash, is_wordless, lead_size,
}

// Emergency numbers have three digits, and international ones have at most fifteen.
const fewest_digits = 3
const most_digits = 15

pub const jordan = "962"
pub const digits_in_a_landline = 9
pub const digits_in_a_mobile = 10
pub const fewest_digits_abroad = 8

// Returns the number as it's grouped, in the digits of a keypad, or none if it isn't one.
pub fn read_phone(typed: Str) -> List<Char>? {
  // No digit is lost, added or moved.
  claim if result is some(phone) {
    phone.filter(is_keypad_digit) == typed.char_list().map(western).filter(is_keypad_digit)
  }

  // Nor is the plus that makes it an international number.
  claim if result is some(phone) { phone.has('+') == typed.char_list().map(western).has('+') }
  claim if result is some(phone) { is_wordless(phone) }

  chars = typed.char_list().map(western)
  var phone = List<Char>()
  for at, char in chars {
    invariant phone.filter(is_keypad_digit) == chars[..at].filter(is_keypad_digit)
    invariant phone.has('+') == chars[..at].has('+')

    if is_keypad_digit(char) or char is '(' | ')' or (char == '+' and phone.all(it => it == '(')) {
      phone.push(char)
    } else if is_dash(char) or is_underscore_for_dash(chars, at) {
      phone.push('-')
    } else if is_space(char) {
      if phone.last() is some(last) and last != ' ' { phone.push(' ') }
    } else if not unicode.is_default_ignorable(char) {
      return none
    }
  }

  if fewest_digits <= phone.count(is_keypad_digit) <= most_digits { phone } else { none }
}

fn is_keypad_digit(char: Char) -> Bool { char is '0'..='9' }

// Whether a number that has a 0, a plus or 00 in front has too few or too many digits to dial.
pub fn is_miscounted(phone: Str) -> Bool {
  dialed = as_dialed(phone.char_list())
  if foreign_number(dialed) is some(number) { return number.size < fewest_digits_abroad }
  not dialed.starts_with(jordan) and without_prefix(dialed) is some(number) and not is_full(number)
}

// Whether it has a 0 or Jordan's prefix, and then just the digits of a Jordanian number.
pub fn is_whole_jordanian(run: [Char]) -> Bool {
  dialed = as_dialed(run)
  foreign_number(dialed) is none and without_prefix(dialed) is some(number) and is_full(number)
}

pub fn as_dialed(run: [Char]) -> Text {
  in_western(run.filter(char => char == '+' or is_digit(char)))
}

// Takes the plus or the 00 off another country's number.
fn foreign_number(dialed: Str) -> Str? {
  number = try (dialed.strip_prefix("+") else dialed.strip_prefix("00"))
  if number.starts_with(jordan) { none } else { number }
}

// Takes off the 0 or the country's prefix. Returns none if there's neither.
fn without_prefix(dialed: Str) -> Str? {
  abroad = dialed.strip_prefix("+") else dialed.strip_prefix("00") else dialed
  rest = abroad.strip_prefix(jordan) else return dialed.strip_prefix("0")
  rest.strip_prefix("0") else rest
}

// After its prefix, a mobile number has nine digits, and Jordan's others have eight.
fn is_full(number: Str) -> Bool {
  number.size == if number.starts_with("7") { 9 } else { 8 }
}

pub fn is_international(run: [Char]) -> Bool {
  first = first_group(run[lead_size(run)..])
  run.has('+') or first == jordan or (first.starts_with("00") and first.size > 2)
}

pub fn has_prefix(run: [Char]) -> Bool {
  is_international(run) or first_group(run[lead_size(run)..]).starts_with("0")
}

// How many characters at the start are a number that has its area prefix and all of its digits.
// Such a number is never cut, even where a part of it looks like a date, as in 06 / 555 2010/1/2.
// Unless it's `in_any_groups`, it has to be grouped as people usually group one.
pub fn complete_number_size(chars: [Char], in_any_groups: Bool = false) -> Int? {
  claim if result is some(size) {
    size > 0 and ends_in_digit(chars, size) and could_begin_number(chars[0])
  }

  var at = lead_size(chars), dialed = ""
  if chars[..at].has('+') { dialed.push('+') }
  while dialed.size <= most_digits {
    invariant has_no_words(chars, at) and (at == 0 or could_begin_number(chars[0]))

    group = first_group(chars[at..])
    if group.is_empty() or is_time_or_full_date(chars[at..]) { break }
    dialed.add(group)
    end = at + group_size(chars[at..])
    number = try without_prefix(dialed)
    if (group.size > 1 or in_any_groups) and is_full(number) { return end }

    at = end + gap_size(chars[end..])
    if chars.get(at) is some('/' | '.') { at += 1 + gap_size(chars[at + 1..]) }
    if dialed == "0" or not can_go_on(number, group, chars[end..at], chars[at..], in_any_groups) {
      break
    }
  }

  none
}

// Whether an unfinished number, which ends in `group`, can go on across this gap. Dates and
// endings, as in 02/3 - 05/3 or /0124 - 06, could otherwise add up to the length of one.
fn can_go_on(number: Str, group: Str, gap: [Char], rest: [Char], in_any_groups: Bool) -> Bool {
  // Only a mobile's local number can begin with 0.
  follows_other_prefix = number.size == 1 or (number.size == 3 and gap.has('/'))
  if follows_other_prefix and first_group(rest).starts_with("0") { return false }

  if number.size <= 2 or group.size == 3 { return true }
  if not gap.has('/') { return gap.size == 1 or in_any_groups }

  // What's left are 0800 / 22222 and 079/5550/123.
  group.size == 4 and (number.size == 3 or (number.size <= 6 and gap.size == 1))
}
