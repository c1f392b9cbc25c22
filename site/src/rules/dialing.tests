import sim { one_of }
import ./helpers { with_random_digits }

fn shown(typed: Str) -> Text? { Text.from_chars(try read_phone(typed)) }

test "a phone number's field keeps its groups, in any numerals" {
  expect shown("+962 79 555 0123") == "+962 79 555 0123"
  expect shown("  ٠٧٩  ٥٥٥–٠١٢٣") == "079 555-0123"
  expect shown("\u{202a}(+962)\u{a0}6 555\u{202c}") == "(+962) 6 555"
  expect shown("911") == "911"
}

test "a phone number's field refuses words, stray signs, and too few or too many digits" {
  expect shown(each("", "07", "call 079", "079+555", "1234567890123456", "079/555")) is none
}

test "a number's digits are counted after its prefix, however it's grouped" {
  for count in 1..=11 {
    for first in ["7", "6", "8"] {
      number = first + with_random_digits(one_of(["x", " x", "-x"]).repeat(count - 1))
      for prefix in ["0", "(0)", "+962", "(+962) 0", "+962 (0)", "00962 ", "00 962-0"] {
        needed = if first == "7" { 9 } else { 8 }
        expect (prefix + number, is_miscounted(prefix + number))
          == (prefix + number, count != needed)
      }

      for prefix in ["+", "00", "(+ "] { expect is_miscounted(prefix + number) == (count < 8) }
      for prefix in ["", "1", "962 "] { expect not is_miscounted(prefix + number) }
    }
  }
}

test "a phone number's field takes any pasted spaces and dashes" {
  gap = each(
    "\u{2007}",
    "\u{2002}",
    "\u{2212}",
    "\u{2014}",
    "\u{640}",
    "\u{200b} ",
    "\u{a0}\u{2060}",
  )
  expect shown("079{gap}555 0123")?.size == 12
}

test "a phone number's field takes an underscore just between two digits" {
  expect shown("٠٧٩_٥٥٥_٠١٢٣") == "079-555-0123" and shown("_079 555 0123") is none
}
