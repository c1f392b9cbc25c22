// Keeps text in order where left-to-right and right-to-left writing meet.
import ./language { Language }

const left_to_right_override = "\u{202d}"
const end_of_override = "\u{202c}"

// An invisible letter of the language's own direction.
pub table mark(language: Language) -> Str {
  :english => "\u{200e}"
  :arabic  => "\u{200f}"
}

// After an Arabic word, "079 555 0123" shows as "0123 555 079" unless it's between these two.
//
// An isolate (U+2066) wouldn't do. Groups of Eastern digits still change places inside one, and
// older phones don't know it. The marks keep the override from moving whatever is beside it.
pub fn before_phone(language: Language) -> Text { mark(language) + left_to_right_override }
pub fn after_phone(language: Language) -> Text { end_of_override + mark(language) }

// Whether a number is part of a web address or a reference, such as JOR-012345, which marks would
// cut in two.
pub fn is_in_latin_word(before: [u8], number: [u8], after: [u8]) -> Bool {
  // Such a number keeps its order with no marks. It's one group, or else it's in 0 to 9 and takes
  // its direction from a Latin letter before it, from which no line break can part it. Brackets can
  // still come between them, which only tests cover.
  claim if result {
    (every byte in number { byte is '0'..='9' })
      or ((every byte in number { byte < 0x80 }) and any letter in 0..before.size {
        before[letter] is 'a'..='z' | 'A'..='Z'
          and every at in letter..before.size { before[at] is '!'..='~' }
      })
  }

  (head, tail) = (last_word(before), first_word(after))
  if number.all(byte => byte.is_digit()) {
    return head.any(is_latin_letter) or tail.any(is_latin_letter)
  }

  // A digit always follows the letter, but a plus or a bracket goes by what's next to it.
  has_loose_sign = not number[0].is_digit() or number.has('(')
  number.all(byte => byte < 0x80)
    and head.any(is_latin_letter)
    and (not has_loose_sign or brackets_follow_a_letter(head, number, tail))
}

// Whether the brackets from some letter of `head` to the number's end are paired within the word.
// Those of "(UNHCR):" aren't, since one comes before the letters, and so both run with the Arabic.
fn brackets_follow_a_letter(head: [u8], number: [u8], tail: [u8]) -> Bool {
  var awaited = List<u8>(), spare = tail.filter_map(opening_of)
  for at, byte in reverse concat([head, number]) {
    if opening_of(byte) is some(opening) {
      awaited.push(opening)
    } else if byte is '(' | '[' {
      if awaited.is_empty() and not spare.is_empty() { awaited.push(spare.remove(0)) }
      if awaited.pop() != byte { return false }
    } else if at < head.size and is_latin_letter(byte) and awaited.is_empty() {
      return true
    }
  }

  false
}

table opening_of(bracket: u8) -> u8? {
  ')'  => '('
  ']'  => '['
  else => none
}

pub fn last_word(text: [u8]) -> [u8] {
  text[text.find_last_where(ends_latin_word).map(at => at + 1) else 0..]
}

pub fn first_word(text: [u8]) -> [u8] { text[..text.find_where(ends_latin_word) else text.size] }

fn ends_latin_word(byte: u8) -> Bool { byte is not '!'..='~' }
pub fn is_latin_letter(byte: u8) -> Bool { byte is 'a'..='z' | 'A'..='Z' }

// Pasted text can carry direction controls, which would reorder the rest of its line. A word
// processor's other controls, such as its line break, can't be in an SVG, so they become spaces.
pub fn without_controls(text: Str) -> Text {
  claim utf8_chars(result) == cleaned(text)

  proof codes_are_kept_alike(text.char_list())
  kept = text.char_list().filter(char => not is_control(char))
  Text.from_chars(kept.map(char => if char < ' ' and char != '\n' { ' ' } else { char }))
}

// The code points that are left, with Unicode's twelve direction controls listed apart from the
// code.
pub spec fn cleaned(text: [u8]) -> [Int] {
  utf8_chars(text)
    .filter(is_kept)
    .map(code => if code < 0x20 and code != 0xa { 0x20 } else { code })
}

spec fn is_kept(code: Int) -> Bool {
  code is not (0x61c | 0x200e | 0x200f | 0x202a..=0x202e | 0x2066..=0x2069)
}

proof fn codes_are_kept_alike(chars: [Char]) {
  claim chars.filter(char => not is_control(char)).map(char => Int(u32(char)))
    == chars.map(char => Int(u32(char))).filter(is_kept)

  if chars.size > 0 { codes_are_kept_alike(chars[..chars.size - 1]) }
}

fn is_control(char: Char) -> Bool {
  char is '\u{61c}' | '\u{200e}' | '\u{200f}' | '\u{202a}'..='\u{202e}' | '\u{2066}'..='\u{2069}'
}

pub fn has_other_language(text: Str, language: Language) -> Bool {
  match language {
    :english => text.char_list().any(is_right_to_left)
    :arabic => text.bytes.any(is_latin_letter)
  }
}

// This covers Arabic's letters and digits, and the joined forms that are copied out of a PDF.
pub fn is_right_to_left(char: Char) -> Bool {
  char is '\u{590}'..='\u{8ff}' | '\u{fb1d}'..='\u{fdff}' | '\u{fe70}'..='\u{fefc}'
}

expect without_controls("\u{202a}+962 79\u{202c}\u{200f}") == "+962 79"
expect without_controls("a\u{b}b\tc\nd") == "a b c\nd"
