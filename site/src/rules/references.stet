// A reference is a word of digits, hyphens and Latin letters, such as the case number 199-12C01234.
// Digits that come before its first letter take their direction from the word before, so after
// Arabic it would show as 12C01234-199. A left-to-right mark in front keeps it as it's typed.
import ./direction { first_word, is_latin_letter, is_right_to_left, last_word }
import ./language { Language }

// Where each word such as 199-12C01234 has its first digit, if that comes before any Latin letter.
pub fn reference_starts(chars: [Char]) -> List<Int> {
  var starts = List<Int>(), start: Int? = none, has_letter = false
  for at, char in chars {
    if char is not '!'..='~' {
      start = none
      has_letter = false
    } else if char is 'a'..='z' | 'A'..='Z' {
      if start.take() is some(digit) { starts.push(digit) }
      has_letter = true
    } else if char is '0'..='9' and start is none and not has_letter {
      start = at
    }
  }

  starts
}

// Whether `text` begins with a reference that needs the mark, when it comes after `before`.
pub fn begins_reference(before: Str, text: [u8], language: Language) -> Bool {
  word = first_word(text)
  before_letters = word[..word.find_where(is_latin_letter) else return false]

  // An address can begin as a reference does, with a point or an @ before its letters, as in
  // 199-12@a.jo.
  mailbox_or_host = before_letters.strip_suffix(".") else before_letters.strip_suffix("@")
  number = last_number(mailbox_or_host else before_letters) else return false

  // Groups with a hyphen between them would change places in either language. A single group, as in
  // 12C, only leaves its letters in English, by joining an Arabic word before it.
  would_part = number.any(byte => not byte.is_digit())
    or (language == :english and mailbox_or_host is none and ends_in_arabic(before))

  // No mark may go inside a Latin word or a web address that has already begun.
  would_part and not last_word(before).any(is_latin_letter) and not ends_in_address(before)
}

// The digits and hyphens at the end, from their first digit. Any other sign parts a number from
// what follows, so of the 8:30-11:30 in 8:30-11:30am, only the last 30 goes with the letters.
fn last_number(text: [u8]) -> [u8]? {
  run = text[text.find_last_where(byte => not is_digit_or_hyphen(byte)).map(at => at + 1) else 0..]
  run[try run.find_where(byte => byte.is_digit())..]
}

// Whether a number's first or last digits are a part of a reference, as in "C01234 ٥".
pub fn runs_into_reference(before: [u8], number: [u8], after: [u8]) -> Bool {
  (number[0].is_digit() and is_letter(before.last_where(byte => not is_digit_or_hyphen(byte))))
    or (number[number.size - 1].is_digit()
      and is_letter(after.first_where(byte => not is_digit_or_hyphen(byte))))
}

// What a reference has besides its letters. An underscore counts as a hyphen.
pub fn is_digit_or_hyphen(byte: u8) -> Bool { byte is '0'..='9' | '-' | '_' }

fn is_letter(byte: u8?) -> Bool { byte is some(it) and is_latin_letter(it) }

fn ends_in_arabic(text: Str) -> Bool {
  last =
    text.char_list().last_where(char => char is 'a'..='z' | 'A'..='Z' or is_right_to_left(char))
  last is some(letter) and is_right_to_left(letter)
}

// A web address can have Arabic after its host, as in a.jo/ملف/1-C.
fn ends_in_address(text: [u8]) -> Bool {
  word = text[text.find_last_where(byte => byte.is_space()).map(at => at + 1) else 0..]
  parts = word.split('/').list()
  parts[..parts.size - 1].any(part => part.has('.') and is_letter(part.last()))
}
