// Reads a phone number from its own field, and finds those that are typed into a sentence.
import unicode
import ./digits { is_digit, western }

// Emergency numbers have three digits, and international ones have at most fifteen.
const fewest_digits = 3
const most_digits = 15

// In a sentence, anything shorter than a hotline such as 117 117 is taken for ordinary numbers.
const fewest_digits_in_a_sentence = 6

// Returns the number as it's grouped, in the digits of a keypad, or none if it isn't one.
pub fn read_phone(typed: Str) -> List<Char>? {
  // No digit is lost, added or moved.
  claim if result is some(phone) {
    phone.filter(is_keypad_digit) == typed.char_list().map(western).filter(is_keypad_digit)
  }

  chars = typed.char_list().map(western)
  var phone = List<Char>()
  for at, char in chars {
    invariant phone.filter(is_keypad_digit) == chars[..at].filter(is_keypad_digit)

    if is_keypad_digit(char) or char is '(' | ')' or (char == '+' and phone.all(it => it == '(')) {
      phone.push(char)
    } else if is_dash(char) {
      phone.push('-')
    } else if is_space(char) {
      if phone.last() is some(last) and last != ' ' { phone.push(' ') }
    } else if not unicode.is_default_ignorable(char) {
      return none
    }
  }

  if fewest_digits <= phone.count(is_keypad_digit) <= most_digits { phone } else { none }
}

pub data Stretch { text: Text, is_phone: Bool }

// Cuts a sentence into its phone numbers and the words around them.
pub fn split_at_phones(sentence: Str) -> List<Stretch> {
  chars = sentence.char_list()
  var stretches = List<Stretch>(), words = "", at = 0
  while at < chars.size {
    figure = figure_size(chars[at..])
    size = if figure > 0 { figure } else { max(digit_run_size(chars[at..]), 1) }
    run = chars[at..at + size]
    at += size
    if figure > 0 or not looks_like_phone(run) {
      words.add(Text.from_chars(run))
      continue
    }

    stretches.push(Stretch { text: replace(edit words, ""), is_phone: false })
    stretches.push(Stretch { text: Text.from_chars(run), is_phone: true })
  }

  stretches.push(Stretch { text: words, is_phone: false })
  stretches.filter(stretch => not stretch.text.is_empty())
}

// How many characters at the start are groups of digits, as in "(+962) 6 400-8000".
fn digit_run_size(chars: [Char]) -> Int {
  var at = 0, size = 0
  while at < 2 and chars.get(at) is some('(' | '+') { at += 1 }
  while chars.get(at) is some(char) and is_digit(char) and figure_size(chars[at..]) == 0 {
    size = at + (chars[at..].find_where(it => not is_digit(it)) else (chars.size - at))
    at = size + gap_size(chars[size..])
  }

  // A bracket that closes after the last digit belongs to the sentence, so the run stops before it.
  opening = chars[..size].find_last_where(char => char == '(') else return size
  if chars[opening..size].has(')') { return size }
  chars[..opening].find_last_where(is_digit).map(last => last + 1) else 0
}

// How many characters at the start could be between two groups, as in "." or " - ".
fn gap_size(chars: [Char]) -> Int {
  if chars.first() == '.' { return 1 }
  chars.find_where(char => not (is_space(char) or is_dash(char) or char is '(' | ')')) else 0
}

// How many characters at the start are a time, a date or an amount, such as 9:30, 4/3/2027 or
// 10,000. No part of one belongs to a phone number beside it.
fn figure_size(chars: [Char]) -> Int {
  var size = 0
  for at, char in chars {
    if is_digit(char) {
      size = at + 1
    } else if at == 0 or char is not (':' | '/' | ',' | '\u{66b}' | '\u{66c}') {
      break
    }
  }

  // A lone slash, or a mark after a long group, more likely parts two phone numbers.
  first_mark = chars[..size].find_where(char => not is_digit(char)) else return 0
  is_date = chars[..size].count(char => char == '/') == 2 and size <= 10
  if is_date or (chars[first_mark] != '/' and first_mark <= 3) { size } else { 0 }
}

fn looks_like_phone(run: [Char]) -> Bool {
  if run.count(is_digit) < fewest_digits_in_a_sentence or is_range(run) { return false }
  western(run[0]) is '0' | '+' | '(' or run.any(char => is_space(char) or is_dash(char))
}

// Arabic reads a range such as 1000-2000 or 08.00-14.00 from the right, so it's left alone. What
// could be either, such as 555-1234, is taken for a phone number, where a mistake does more harm.
fn is_range(run: [Char]) -> Bool {
  dash = run.find_where(is_dash) else return false
  (from, to) = (in_western(run[..dash]), in_western(run[dash + 1..]))
  are_numbers = (from + to).bytes.all(byte => byte is '0'..='9' | '.')
  are_numbers
    and from.size == to.size
    and from < to
    and (from.has('.') or not from.starts_with("0"))
}

fn in_western(chars: [Char]) -> Text { Text.from_chars(chars.map(western)).trim() }

fn is_keypad_digit(char: Char) -> Bool { char is '0'..='9' }
fn is_space(char: Char) -> Bool { char is ' ' | '\u{a0}' | '\u{2009}' | '\u{202f}' }
fn is_dash(char: Char) -> Bool { char is '-' | '\u{2010}'..='\u{2013}' }
