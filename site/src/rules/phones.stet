// Reads a phone number from its own field, and finds those that are typed into a sentence.
import unicode
import ./digits { is_digit, western }

// Emergency numbers have three digits, and international ones have at most fifteen.
const fewest_digits = 3
const most_digits = 15

// In a sentence, anything shorter than a hotline such as 117 117 is taken for ordinary numbers.
const fewest_digits_in_a_sentence = 6

// Returns the number as it's grouped, in the digits of a keypad, or none if it isn't one.
pub fn read_phone(typed: Str) -> List<Char>? {
  // No digit is lost, added or moved.
  claim if result is some(phone) {
    phone.filter(is_keypad_digit) == typed.char_list().map(western).filter(is_keypad_digit)
  }

  chars = typed.char_list().map(western)
  var phone = List<Char>()
  for at, char in chars {
    invariant phone.filter(is_keypad_digit) == chars[..at].filter(is_keypad_digit)

    if is_keypad_digit(char) or char is '(' | ')' or (char == '+' and phone.all(it => it == '(')) {
      phone.push(char)
    } else if is_dash(char) {
      phone.push('-')
    } else if is_space(char) {
      if phone.last() is some(last) and last != ' ' { phone.push(' ') }
    } else if not unicode.is_default_ignorable(char) {
      return none
    }
  }

  if fewest_digits <= phone.count(is_keypad_digit) <= most_digits { phone } else { none }
}

pub data Stretch { text: Text, is_phone: Bool }

// Cuts a sentence into its phone numbers and the words around them.
pub fn split_at_phones(sentence: Str) -> List<Stretch> {
  chars = sentence.char_list()
  var stretches = List<Stretch>(), words = "", at = 0
  while at < chars.size {
    run = chars[at..at + max(digit_run_size(chars[at..]), 1)]
    at += run.size
    if not looks_like_phone(run) {
      words.add(Text.from_chars(run))
      continue
    }

    stretches.push(Stretch { text: replace(edit words, ""), is_phone: false })
    stretches.push(Stretch { text: Text.from_chars(run), is_phone: true })
  }

  stretches.push(Stretch { text: words, is_phone: false })
  stretches.filter(stretch => not stretch.text.is_empty())
}

// How many characters at the start are groups of digits, as in "(+962) 6 400-8000".
fn digit_run_size(chars: [Char]) -> Int {
  var at = 0, size = 0
  while at < 2 and chars.get(at) is some('(' | '+') { at += 1 }
  while chars.get(at) is some(char) and is_digit(char) {
    size = at + 1
    at = size + gap_size(chars[size..])
  }

  // A bracket that closes after the last digit belongs to the sentence, so the run stops before it.
  opening = chars[..size].find_last_where(char => char == '(') else return size
  if chars[opening..size].has(')') { return size }
  chars[..opening].find_last_where(is_digit).map(last => last + 1) else 0
}

// How many characters at the start could be between two groups, as in "." or " - ".
fn gap_size(chars: [Char]) -> Int {
  if chars.first() == '.' { return 1 }
  chars.find_where(char => not (is_space(char) or is_dash(char) or char is '(' | ')')) else 0
}

fn looks_like_phone(run: [Char]) -> Bool {
  if run.count(is_digit) < fewest_digits_in_a_sentence { return false }
  if western(run[0]) is '0' | '+' | '(' { return true }

  // Arabic reads a range such as 1000-2000 from the right, so that has to be left alone.
  groups = unicode.split_where(Text.from_chars(run), char => not is_digit(char))
  is_range = run.any(is_dash) and groups.count(group => not group.is_empty()) == 2
  not is_range
}

fn is_keypad_digit(char: Char) -> Bool { char is '0'..='9' }
fn is_space(char: Char) -> Bool { char is ' ' | '\u{a0}' | '\u{2009}' | '\u{202f}' }
fn is_dash(char: Char) -> Bool { char is '-' | '\u{2010}'..='\u{2013}' }
