import sim { one_of }
import ./digits { Numerals }
import ./helpers { phones_in, random_digits, typewriter, with_random_digits }
import ./lines { Setting, break_lines }
import ./screen { as_drawn }
import ./sentence { split_at_phones }
import ./spans { Span }
import ./wording { finished }

test "ranges, times and short numbers aren't phone numbers" {
  expect phones_in(each("البطاقات 1000-2000", "١٠٠ – ٢٠٠", "08:00 - 14:00", "25 kg", "+(")) == []
}

test "a range is still one when its spaces don't break" {
  expect phones_in("1000\u{a0}-\u{a0}2000") == []
}

test "a phone number with points and dashes has no range inside it, and takes in none" {
  phone = each("06 5.55-01.23", "079.55.50-12.34", "+962 79.555-01.23", "+963 11.555-01.23")
  expect phones_in("اتصل {phone}{each("", " 8.30 - 11.30", "/8.30-11.30/12.30-14.30")}") == [phone]
}

test "no phone number is made from a date and the hours after it" {
  expect phones_in("{each("12.03.2027", "12/03")} 8.30-11.30") == []
  expect phones_in("07-12-2027 12.30 - 14.30") == ["07-12-2027"]
}

test "a local number isn't mistaken for a range, or two numbers for a date" {
  expect phones_in("555-1234 or 117-117 or 0800-2222") == ["555-1234", "117-117", "0800-2222"]
  expect phones_in("079 555 0100{each("/", ",")}078 555 0101") == ["079 555 0100", "078 555 0101"]
}

test "two numbers are a range, or could be one, only if they stand alone" {
  phone = each("079 555-1234", "06/400-8000", "06-40-08000", "555-1234/5", "+962-795550123")
  expect split_at_phones(phone) == [Span { text: phone, kind: :typed_phone }]

  schedule = split_at_phones(["1-750", "751-1000", "1001-1250"].join(each("/", "، ")))
  expect schedule.filter(it => it.kind.is_held)
    == [Span { text: "751-1000", kind: :phone_or_range }]
  expect phones_in("1-{"9".repeat(30)}") == []
}

fn is_whole_962(first: Str, rest: Str) -> Bool {
  digits = (first.strip_prefix("962") else return false) + rest
  national = digits.strip_prefix("0") else digits
  national.size == if national.starts_with("7") { 9 } else { 8 }
}

test "two whole numbers and a dash are set by one rule, at any length" (numerals: Numerals) {
  for _ in 0..40 {
    (first, second) = (random_digits(1 + Sim.below(7)), random_digits(1 + Sim.below(7)))
    is_rising = (first.to_int() else panic("digits")) < (second.to_int() else panic("digits"))
    is_range = is_rising and not first.starts_with("0") and not is_whole_962(first, second)
    could_be_local = first.size == 3 and second.size == 4
    dash = one_of(["-", "–", " - "])
    is_list = dash == " - "
      and not (first.starts_with("0")
        or second.starts_with("0")
        or is_whole_962(first, second)
        or could_be_local)
    is_phone = not is_range and not is_list and first.size + second.size >= 6
    is_held = is_phone or could_be_local

    text = numerals.write("الأرقام {first}{dash}{second}{one_of(["", "."])}")
    setting = Setting { language: :arabic, size: 20, is_bold: false, room: 1000 }
    words = break_lines(wording.fill(text, :arabic, [], numerals), setting, typewriter)[0].words
    expect (text, words.any(word => word.is_bold)) == (text, is_phone)
    expect (text, words.any(word => word.text.contains("\u{202d}"))) == (text, is_held)
  }
}

test "any other two numbers with points are a range only if they're as long, and count up" {
  for range in ["100.5-200.5", "12.03.27-15.03.27", "1.500.000 - 2.500.000"] {
    expect phones_in(range) == []
  }

  for held in ["200.5-100.5", "100.5-1200.5", "0795-55.0"] { expect phones_in(held) == [held] }
}

// Its first end, its dash and its other end.
fn random_range() -> List<Text> {
  times: List<Text> = ["x.xx", "xx.xx", "0x.xx", "x.xxx", "07.xxx"]
  dates: List<Text> = [
    "x.x.2027", "0x.0x.2027", "xx-x-2027", "0x-0x-xxxx", "x-x.2027", "2027-0x-xx",
  ]
  (forms, dashes): (List<Text>, List<Text>) = if Sim.below(2) == 0 {
    (times, [" - ", "-", "–", " – ", " -", "_"])
  } else {
    (dates, [" - ", " – ", "  -  "])
  }

  [one_of(forms), one_of(dashes), one_of(forms)].map(part => with_random_digits(part))
}

test "a range runs as its line does, and joins no phone number, whatever numbers are beside it" (
  numerals: Numerals,
) {
  phone = numerals.write("079.555.0123")
  for _ in 0..40 {
    range = random_range().map(part => numerals.write(part))
    other = random_range().join("")
    before = one_of(["", "4 ", "2027 ", "4 - ", "12/03 ", "(", "+ ", "{other} / ", "{phone} "])
    after = one_of(["", ".", " 500", " - 24", ")", " (24)", "، {other}", " {other}", " - {phone}"])
    line = numerals.write("و {before}{range.join("")}{after}")
    expect phones_in(line) == [before, after].filter(it => it.contains(phone)).map(_ => phone)

    // Like 8:30-11:30, one in 0 to 9 with a bare hyphen runs from the left after a held number.
    follows_held = finished(before, :arabic, [], numerals).contains("\u{202c}")
    expected = if numerals == :western and range[1] == "-" and follows_held {
      range.join("")
    } else {
      range[2] + Text.from_chars(range[1].char_list().reversed()) + range[0]
    }

    expect as_drawn(finished(line, :arabic, [], numerals), :arabic).contains(expected)

    // Eastern digits run together from the right in English too, so a word comes after the range.
    english = numerals.write("و {before}{range.join("")}") + " at{after}"
    expect as_drawn(finished(english, :english, [], numerals), :english).contains(range.join(""))
  }
}
