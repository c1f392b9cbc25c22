import sim { one_of }
import ./dialing { is_miscounted, read_phone }
import ./digits { Numerals }
import ./helpers { with_random_digits }
import ./sentence { split_at_phones }
import ./spans { Span }

fn shown(typed: Str) -> Text? { Text.from_chars(try read_phone(typed)) }

fn phones_in(sentence: Str) -> List<Text> {
  split_at_phones(sentence).filter(span => span.kind.is_held).map(span => span.text)
}

test "a phone number's field keeps its groups, in any numerals" {
  expect shown("+962 79 555 0123") == "+962 79 555 0123"
  expect shown("  ٠٧٩  ٥٥٥–٠١٢٣") == "079 555-0123"
  expect shown("\u{202a}(+962)\u{a0}6 555\u{202c}") == "(+962) 6 555"
  expect shown("911") == "911"
}

test "a phone number's field refuses words, stray signs, and too few or too many digits" {
  expect shown(each("", "07", "call 079", "079+555", "1234567890123456", "079/555")) is none
}

test "a number's digits are counted after its prefix, however it's grouped" {
  for count in 1..=11 {
    for first in ["7", "6", "8"] {
      number = first + with_random_digits(one_of(["x", " x", "-x"]).repeat(count - 1))
      for prefix in ["0", "(0)", "+962", "(+962) 0", "+962 (0)", "00962 ", "00 962-0"] {
        needed = if first == "7" { 9 } else { 8 }
        expect (prefix + number, is_miscounted(prefix + number))
          == (prefix + number, count != needed)
      }

      for prefix in ["+", "00", "(+ "] { expect is_miscounted(prefix + number) == (count < 8) }
      for prefix in ["", "1", "962 "] { expect not is_miscounted(prefix + number) }
    }
  }
}

test "a phone number is found in a sentence, however it's grouped" {
  phone = each(
    "079 555 0123",
    "+962 6 555-0123",
    "(06) 555 0123",
    "(+962) 79 555",
    "٠٧٩ ٥٥٥ ٠١٢٣",
    "06 - 5550123",
    "+962.79.555",
    "117 117",
    "962-79-555",
    "00962.2-2000000",
    "+963 11/5550123",
    "962 20 20/00962",
  )
  expect phones_in("اتصل على {phone}. شكرًا") == [phone]
}

test "a pasted phone number is found whole, whatever its spaces and dashes" {
  gap = each(
    "\u{2007}",
    "\u{2002}",
    "\u{2212}",
    "\u{2014}",
    "\u{640}",
    "\u{200b} ",
    "\u{a0}\u{2060}",
  )
  expect phones_in("اتصل 079{gap}555 0123.") == ["079{gap}555 0123"]
  expect shown("079{gap}555 0123")?.size == 12
}

test "an underscore counts as a dash just between two digits" (numerals: Numerals) {
  expect shown("٠٧٩_٥٥٥_٠١٢٣") == "079-555-0123" and shown("_079 555 0123") is none
  expect phones_in("4 _079 555 0123_ 24") == ["079 555 0123"]
  expect split_at_phones("04_03_2027").map(span => span.kind) == [:dashed_date]
  for _ in 0..20 {
    typed = one_of([
      with_random_digits("0n-nxx-xxxx"), with_random_digits("nxx-xxxx"),
      with_random_digits("nx-nxxx"), "+962-79-555-0123/4",
    ])
    found = split_at_phones(numerals.write("اتصل {typed.replace("-", "_")} - 24"))
    expect found.map(it => Span { ..it, text: it.text.replace("_", "-") })
      == split_at_phones(numerals.write("اتصل {typed} - 24"))
  }
}

test "a range is still one when its spaces don't break" {
  expect phones_in("1000\u{a0}-\u{a0}2000") == []
}

test "a phone number doesn't take the sentence's own brackets" {
  expect phones_in("المكتب (079 555 0123)") == ["079 555 0123"]
  expect phones_in("079 555 0123 (24 ساعة)") == ["079 555 0123"]
  expect phones_in("079 555 0123 (24)") == ["079 555 0123"]
  expect phones_in("2027 (1448-1449)") == []
}

test "a number keeps the brackets around its own last groups" {
  phone = each("06 555 (0123)", "+962 (79 555 0123)", "(079) (555) (0123)")
  expect phones_in("اتصل {phone}{each(".", " (24 ساعة)")}") == [phone]
}

test "ranges, times and short numbers aren't phone numbers" {
  expect phones_in(each("البطاقات 1000-2000", "١٠٠ – ٢٠٠", "08:00 - 14:00", "25 kg", "+(")) == []
}

test "no phone number is made from the ends of dates, times and amounts" {
  expect phones_in(
    each("1/3/2027 - 15/3/2027", "٤/٣/٢٠٢٧ ١٠:٣٠", "100,000 - 200,000", "08.00 - 14.00", "250.000")
  ) == []
  expect phones_in("9:00 - 079 555 0100 10:30") == ["079 555 0100"]
}

test "a phone number with points and dashes has no range inside it, and takes in none" {
  phone = each("06 5.55-01.23", "079.55.50-12.34", "+962 79.555-01.23", "+963 11.555-01.23")
  expect phones_in("اتصل {phone}{each("", " 8.30 - 11.30", "/8.30-11.30/12.30-14.30")}") == [phone]
}

test "no phone number is made from a date and the hours after it" {
  expect phones_in("{each("12.03.2027", "12/03")} 8.30-11.30") == []
  expect phones_in("07-12-2027 12.30 - 14.30") == ["07-12-2027"]
}

test "a local number isn't mistaken for a range, or two numbers for a date" {
  expect phones_in("555-1234 or 117-117 or 0800-2222") == ["555-1234", "117-117", "0800-2222"]
  expect phones_in("079 555 0100{each("/", ",")}078 555 0101") == ["079 555 0100", "078 555 0101"]
}

test "two numbers are a range, or could be one, only if they stand alone" {
  phone = each("079 555-1234", "06/400-8000", "06-40-08000", "555-1234/5", "+962-795550123")
  expect split_at_phones(phone) == [Span { text: phone, kind: :typed_phone }]

  schedule = split_at_phones(["1-750", "751-1000", "1001-1250"].join(each("/", "، ")))
  expect schedule.filter(it => it.kind.is_held)
    == [Span { text: "751-1000", kind: :phone_or_range }]
  expect phones_in("1-{"9".repeat(30)}") == []
}

test "a slash parts two numbers only if each is full" {
  numbers = each(
    ["06/400 8000", "06/400 8001"],
    ["06-5550123/4", "+962 79 555 0100"],
    ["00962 79/555 0100", "00962 78/555 0101"],
    ["02 2000000/0/0/0", "00962 77 / 2000000"],
    ["06-5550123/4", "03/2012 345"],
    ["06 555 01 23", "03/2012 345"],
    ["02 2000000/0700/1000", "02/2000000"],
    ["079 555 0100", "117 117"],
    ["0049 30/1234567", "079 555 0100"],
  )
  expect phones_in("{numbers[0]}/{numbers[1]}") == [numbers[0], numbers[1]]
}

test "a list's number and a slash don't make a date out of the area code after them" {
  phone = each("06 555 0123", "06/400 8000", "06/4008 000", "06/4008000", "06.555.0123")
  expect phones_in("1/{phone}") == [phone]
}

test "endings that begin with 0 don't begin another number" {
  phone = each("02 2000000/01", "02 2000000/0010/0000/0000", "02 2000000/0000/0010/0000")
  expect phones_in("{phone} 2027/3/15") == [phone]
  expect phones_in("02 200 2000/0700/0000 / 24") == ["02 200 2000/0700/0000"]
  expect phones_in("02 2000000/00 - 077 2000/000") == ["02 2000000/00", "077 2000/000"]

  second = "(02) 200 2000/1/2"
  expect phones_in("02 2000000/0524 - {second}") == ["02 2000000/0524", second]
  expect phones_in("02 2000000/01/00/{second}") == ["02 2000000/01/00", second]
}

test "a dash between spaces ends a whole number wherever it stands, and no other" {
  expect phones_in("1- 079 555 0123 - 24") == ["1- 079 555 0123"]
  expect phones_in("+963 11 555 0123 - 079 555 0123 - 24") == ["+963 11 555 0123 - 079 555 0123"]
  expect phones_in("0795550123 - 0785550123 - 24") == ["0795550123", "0785550123"]
  expect phones_in("079 555 0123/555 - 1234") == ["079 555 0123", "555 - 1234"]

  whole = each(
    "079 555 012 - 3",
    "079 555 0123 -24",
    "079 555 0123- 24",
    "079 555 01234 - 24",
    "+49 (0)30 - 123 - 456 - 78",
    "+963 - 11 - 555 - 0123 - 00963 - 11 - 555 - 0124",
    "012 - 079 - 555 - 0123",
    "001 - 002 - 003 - 004",
    "07 - 08 - 09 - 10 - 11 - 12",
    "0 - 10 - 20 - 30 - 40 - 50",
  )
  expect phones_in(whole) == [whole]
}

test "a list is held only if it looks like a phone number" {
  held = each(
    "79 - 555 - 0123",
    "+49 - 30 - 123",
    "962 - 79 - 55 - 51 - 234",
    "79 - 555 1234",
    "555 - 1234",
  )
  expect phones_in(held) == [held]
  expect phones_in("24 - 962 - 79 - 555 - 1234 - 7") == ["962 - 79 - 555 - 1234"]
  expect phones_in("412 - 962795550123") == ["962795550123"]
  for first in [940, 980, 9601] {
    expect phones_in(List.filled_by(40, at => "{first + at}").join(" - ")) == []
  }
}

test "a plus, a star or a hash with another meaning isn't part of a phone number" {
  expect phones_in(each("100 + 250000", "أرز + 10251-10500", "5*3", "#4", "*100* #إغاثة")) == []
  expect phones_in("079 555 0100 + 078 555 0101") == ["079 555 0100", "078 555 0101"]
  expect phones_in("اتصل + 963 11 555 0123") == ["+ 963 11 555 0123"]
}

test "splitting a sentence at its phone numbers loses nothing" (picks: List<u8>) {
  alphabet = "0 1٢(+)-.:/,م".char_list()
  sentence = Text.from_chars(picks.map(pick => alphabet[pick % alphabet.size]))
  expect split_at_phones(sentence).map(span => span.text).join("") == sentence
}

// A Jordanian number, in any mix of the ways in which people write one.
fn random_number() -> Text {
  gaps = [" ", "-", ".", "/", " - ", " / ", "/ "]
  area = one_of(["2", "3", "5", "6", "77", "78", "79"])
  country = one_of(["+962", "+ 962", "00962", "(+962)", "(+ 962)", "+ (962)", "( +962 )"])
  code = one_of(["0{area}", "(0{area})", "{country}{one_of(gaps)}{area}", "{country} (0){area}"])
  gap = one_of([" ", "-", ".", "/"])
  local =
    one_of(["nxxxxxx", "nxx{gap}xxxx", "nxx{gap}20xx", "nxxx{gap}xxx", "n xxx xxx", "nxx xx xx"])
  endings = one_of(["/x", "/xx", "/xxxx"]).repeat(Sim.below(4))
  with_random_digits(code + one_of(gaps) + local + endings)
}

fn random_service_code() -> Text {
  start = one_of(["*", "#", "**", "*#"]) + one_of(["xx", "xxx"])
  with_random_digits(start + one_of(["*x", "*xxxx", "*079 xxx xxxx"]).repeat(Sim.below(3)) + "#")
}

test "every phone number is found whole, and takes nothing from its sentence" (numerals: Numerals) {
  for _ in 0..20 {
    phone = numerals.write(if Sim.below(5) == 4 { random_service_code() } else { random_number() })
    before = one_of(["", "اتصل ", "هاتف:", "* ", "9:00 - ", "4/3/2027 ", "24/7 ", "هاتف/"])
    after = one_of(["", ".", "، شكرًا", " 10:30", " 15/3/2027", " 2027/3/15", " / 24", " (24 ساعة)"])
    expect phones_in(numerals.write(before + phone + after)) == [phone]
  }
}

test "a number with any country's prefix, or a bare 962, is found whole" (numerals: Numerals) {
  for _ in 0..20 {
    var pattern = one_of(["+nxx", "+ nxx", "00nxx", "+nx", "962"]) + one_of([" ", "-"]) + "nx"
    for group in one_of(["nxxxxxx", "nxx xxxx", "nx xxxxx"]).words() {
      pattern.add(one_of([" ", "-", "/"]) + group)
    }

    phone = numerals.write(with_random_digits(pattern))
    expect phones_in("اتصل {phone}.") == [phone]
  }
}

test "a number with brackets around any of its groups is found whole" (numerals: Numerals) {
  for _ in 0..20 {
    pattern = one_of(["06 nxx xxxx", "079 nxx xx xx", "+962 79 nxx xxxx", "00963 11 nxx xxxx"])
    var groups: List<Text> = with_random_digits(pattern).words().list().map(group => "{group}")

    // Brackets around all of it are the sentence's.
    first = Sim.below(groups.size)
    last = first + Sim.below(groups.size - max(first, 1))
    groups[first] = "(" + groups[first]
    groups[last].add(")")
    phone = numerals.write(groups.join(one_of([" ", "-"])))
    expect phones_in("اتصل {phone}{one_of([".", " (24 ساعة)"])}") == [phone]
  }
}

test "a character that can't be seen changes nothing that's found" (numerals: Numerals) {
  for _ in 0..20 {
    plain = numerals.write("من 1/3/2027 اتصل {random_number()} أو 1000-2000")
    var pasted = plain.char_list()
    for _ in 0..3 { pasted.insert(Sim.below(pasted.size + 1), '\u{200c}') }
    found = phones_in(Text.from_chars(pasted))
    expect found.map(phone => phone.replace("\u{200c}", "")) == phones_in(plain)
  }
}

test "no phone number is cut in two, whatever numbers are beside it" (numerals: Numerals) {
  for _ in 0..20 {
    numbers = List.filled_by(1 + Sim.below(3), _ => numerals.write(random_number()))
    before = numerals.write(one_of(["", "1- ", "911 - ", "البوابة 2 "]))
    sentence = before + numbers.join(one_of(["/", " / ", " - ", ",", "، "]))
    found = phones_in(sentence).join(" | ")
    for number in numbers { expect found.contains(number) }
  }
}

test "dates and times with slashes are never taken for a phone number" (numerals: Numerals) {
  for _ in 0..20 {
    form =
      one_of(["n/n/2027", "0n/0n/2027", "1x/0n/27", "2027/0n/1x", "1448/n/n", "0n/0n", "0n/2027"])
    dates = List.filled_by(1 + Sim.below(3), _ => form).join(one_of([" - ", "-", " ", "، "]))
    time = one_of(["", " 9", " 0n:30", " 08:00/14:00", " الساعة 08.00/14.00"])
    expect phones_in(numerals.write(with_random_digits(dates + time))) == []
  }
}

test "an ending that begins with 0 doesn't cut the number after it at a dash between spaces" (
  numerals: Numerals,
) {
  expect phones_in("اتصل 06-5550123/0757 - (03)-8535 - 396")
    == ["06-5550123/0757", "(03)-8535 - 396"]

  // Here it isn't clear where one ends, so they're held together.
  expect phones_in("06-2519742/071 - (079)-6844 - 276") == ["06-2519742/071 - (079)-6844 - 276"]

  for _ in 0..40 {
    first = one_of(["06-nxxxxxx", "079 nxx xxxx", "+962 6 nxx xxxx"])
      + one_of(["", "/x", "/0x"])
      + one_of(["/0x", "/07x", "/0xx", "/07xx", "/0xxx"])
    local = one_of(["nxxx xxx", "nxx xxxx", "nxx xx xx", "n xxx xxx"]).words().list()
    var second: Text = one_of(["03", "(03)", "079", "(079)", "+962 6", "00962-79"])
    for group in local { second.add(one_of([" ", "-", " - "]) + group) }

    numbers = [first, second].map(pattern => numerals.write(with_random_digits(pattern)))
    found = phones_in("اتصل {numbers.join(" - ")}")
    for number in numbers {
      expect (numbers, found.any(it => it.contains(number))) == (numbers, true)
    }
  }
}
