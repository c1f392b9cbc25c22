// Keeps text in order where left-to-right and right-to-left writing meet.
import ./language { Language }

const left_to_right_override = "\u{202d}"
const end_of_override = "\u{202c}"

// An invisible letter of the language's own direction.
pub table mark(language: Language) -> Str {
  :english => "\u{200e}"
  :arabic  => "\u{200f}"
}

// After an Arabic word, "079 555 0123" shows as "0123 555 079" unless it's between these two.
//
// An isolate (U+2066) wouldn't do. Groups of Eastern digits still change places inside one, and
// older phones don't know it. The marks keep the override from moving whatever is beside it.
pub fn before_phone(language: Language) -> Text { mark(language) + left_to_right_override }
pub fn after_phone(language: Language) -> Text { end_of_override + mark(language) }

// Pasted text can carry direction controls, which would reorder the rest of its line. A word
// processor's other controls, such as its line break, can't be in an SVG, so they become spaces.
pub fn without_controls(text: Str) -> Text {
  claim utf8_chars(result) == cleaned(text)

  proof codes_are_kept_alike(text.char_list())
  kept = text.char_list().filter(char => not is_control(char))
  Text.from_chars(kept.map(char => if char < ' ' and char != '\n' { ' ' } else { char }))
}

// The code points that are left, with Unicode's twelve direction controls listed apart from the
// code.
pub spec fn cleaned(text: [u8]) -> [Int] {
  utf8_chars(text)
    .filter(is_kept)
    .map(code => if code < 0x20 and code != 0xa { 0x20 } else { code })
}

spec fn is_kept(code: Int) -> Bool {
  code is not (0x61c | 0x200e | 0x200f | 0x202a..=0x202e | 0x2066..=0x2069)
}

proof fn codes_are_kept_alike(chars: [Char]) {
  claim chars.filter(char => not is_control(char)).map(char => Int(u32(char)))
    == chars.map(char => Int(u32(char))).filter(is_kept)

  if chars.size > 0 { codes_are_kept_alike(chars[..chars.size - 1]) }
}

fn is_control(char: Char) -> Bool {
  char is '\u{61c}' | '\u{200e}' | '\u{200f}' | '\u{202a}'..='\u{202e}' | '\u{2066}'..='\u{2069}'
}

// This covers Arabic's letters and digits, and the joined forms that are copied out of a PDF.
pub fn is_right_to_left(char: Char) -> Bool {
  char is '\u{590}'..='\u{8ff}' | '\u{fb1d}'..='\u{fdff}' | '\u{fe70}'..='\u{fefc}'
}

expect without_controls("\u{202a}+962 79\u{202c}\u{200f}") == "+962 79"
expect without_controls("a\u{b}b\tc\nd") == "a b c\nd"
