// Converts between the numerals that people in Jordan write.
import unicode

// Western digits are 0123456789, and Eastern ones are the Arabic-Indic digits from U+0660.
pub type Numerals = western | eastern

const western_zero = 0x30
const eastern_zero = 0x660

// Returns the Western form of a digit of any script, and any other character as it is.
pub fn western(char: Char) -> Char {
  claim if Int(char) < 0x80 { result == char }
  claim if char is '٠'..='٩' { Int(result) - Int('0') == Int(char) - Int('٠') }
  claim if char is '۰'..='۹' { Int(result) - Int('0') == Int(char) - Int('۰') }

  // Arabic's letters and signs aren't digits, and nor is any space or dash.
  claim if Int(char) is 0x80..=0x65f | 0x66a..=0x6ef | 0x2000..=0x3000 { result == char }
  claim result == char or result is '0'..='9'

  if Int(char) < 0x80 { return char }
  if char is '\u{660}'..='\u{669}' { return Char(Int(char) - eastern_zero + western_zero) }
  Char(western_zero + (unicode.digit_value(char) else return char))
}

// Rewrites a Western digit in these numerals, and leaves any other character as it is.
pub fn Numerals.digit(self, char: Char) -> Char {
  claim western(result) == western(char)

  if self == :eastern and char is '0'..='9' {
    Char(Int(char) - western_zero + eastern_zero)
  } else {
    char
  }
}

pub fn Numerals.write(self, text: Str) -> Text {
  Text.from_chars(text.char_list().map(char => @digit(char)))
}

pub fn is_digit(char: Char) -> Bool { western(char) is '0'..='9' }

expect Numerals.eastern.write("0123456789 kg") == "٠١٢٣٤٥٦٧٨٩ kg"
expect Numerals.western.write("9:30") == "9:30"
expect Text.from_chars("٠٩ ۴۵ ７ x".char_list().map(western)) == "09 45 7 x"
