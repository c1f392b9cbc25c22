// The pieces that any typed number is made of: groups of digits, and the gaps between them.
import unicode
import ./digits { is_digit, western }

pub fn group_size(chars: [Char]) -> Int {
  chars.find_where(char => not is_digit(char)) else chars.size
}

pub fn first_group(chars: [Char]) -> Text { in_western(chars[..group_size(chars)]) }

pub fn in_western(chars: [Char]) -> Text { Text.from_chars(chars.map(western)).trim() }

// How many characters at the start could come before the first group, as in "+" or "(+ ".
pub fn lead_size(chars: [Char]) -> Int {
  claim has_no_words(chars, result)
  claim if result > 0 { chars[0] is '(' | '+' }
  claim if chars.get(0) == '+' and chars.get(1) is some(next) and is_digit(next) { result == 1 }

  var at = 0
  for _ in 0..2 {
    if chars.get(at) is not some('(' | '+') { break }
    at += 1 + (chars[at + 1..].find_where(char => not is_space(char)) else 0)
  }

  at
}

// How many characters at the start could be between two groups, as in "." or " - ".
pub fn gap_size(chars: [Char]) -> Int {
  if chars.first() == '.' { return 1 }
  chars.find_where(char => not (is_space(char) or is_dash(char) or char is '(' | ')')) else 0
}

pub fn is_space(char: Char) -> Bool {
  char is ' ' | '\u{a0}' | '\u{2000}'..='\u{200a}' | '\u{202f}' | '\u{205f}' | '\u{3000}'
}

// The last two are a minus sign, and the tatweel that Arabic typists use for a dash.
pub fn is_dash(char: Char) -> Bool {
  char is '-' | '\u{2010}'..='\u{2015}' | '\u{2212}' | '\u{640}'
}

pub fn is_spaced_dash(chars: [Char], at: Int) -> Bool {
  0 < at < chars.size - 1
    and is_dash(chars[at])
    and is_space(chars[at - 1])
    and is_space(chars[at + 1])
}

// Puts a hyphen in place of each underscore that's between two digits, as in 079_555_0123.
pub fn with_dashes(chars: [Char]) -> List<Char> {
  if not chars.has('_') { return chars }
  List.filled_by(chars.size, at => if is_underscore_for_dash(chars, at) { '-' } else { chars[at] })
}

pub fn is_underscore_for_dash(chars: [Char], at: Int) -> Bool {
  0 < at < chars.size - 1
    and chars[at] == '_'
    and is_digit(chars[at - 1])
    and is_digit(chars[at + 1])
}

// The rest is for the claims alone.

// Whether it's a letter, or anything else that can't be in a number.
pub spec fn is_in_word(char: Char) -> Bool {
  not (could_begin_number(char)
    or is_space(char)
    or is_dash(char)
    or is_figure_mark(char)
    or char is ')' | '.')
}

// Whether all that shows is digits, and the spaces and signs that can be in a number.
pub spec fn is_wordless(chars: [Char]) -> Bool {
  every char in chars { can_be_in_number(char) or unicode.is_default_ignorable(char) }
}

pub spec fn can_be_in_number(char: Char) -> Bool { not is_in_word(char) or char == '_' }

pub spec fn is_figure_mark(char: Char) -> Bool { char is ':' | '/' | ',' | '\u{66b}' | '\u{66c}' }

pub spec fn could_begin_number(char: Char) -> Bool {
  is_digit(char) or char is '(' | '+' | '*' | '#'
}

// These two are about the first `size` characters.
pub spec fn has_no_words(chars: [Char], size: Int) -> Bool {
  0 <= size <= chars.size and every at in 0..size { not is_in_word(chars[at]) }
}

pub spec fn ends_in_digit(chars: [Char], size: Int) -> Bool {
  has_no_words(chars, size) and (size == 0 or is_digit(chars[size - 1]))
}

// Nor would those about words, if a letter could pass for part of a number. U+0640 is the tatweel.
pub proof fn a_letter_is_a_word(letter: Char) {
  claim if letter is 'a'..='z' | 'A'..='Z' | 'ء'..='ي' and letter != '\u{640}' {
    not is_wordless([letter])
  }
}
