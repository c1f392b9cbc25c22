fn shown(typed: Str) -> Text? { Text.from_chars(try read_phone(typed)) }

fn phones_in(sentence: Str) -> List<Text> {
  split_at_phones(sentence).filter(stretch => stretch.is_phone).map(stretch => stretch.text)
}

test "a phone number keeps its groups, in any numerals" {
  expect shown("+962 79 555 0123") == "+962 79 555 0123"
  expect shown("  ٠٧٩  ٥٥٥–٠١٢٣") == "079 555-0123"
  expect shown("\u{202a}(+962)\u{a0}6 555\u{202c}") == "(+962) 6 555"
  expect shown("911") == "911"
}

test "anything else isn't a phone number" {
  expect shown(each("", "07", "call 079", "079+555", "1234567890123456", "079/555")) is none
}

test "a phone number is found in a sentence, however it's grouped" {
  phone = each(
    "079 555 0123",
    "+962 6 555-0123",
    "(06) 555 0123",
    "(+962) 79 555",
    "٠٧٩ ٥٥٥ ٠١٢٣",
    "06 - 5550123",
    "+962.79.555",
    "117 117",
    "962-79-555",
  )
  expect phones_in("اتصل على {phone}. شكرًا") == [phone]
}

test "the sentence keeps its own brackets" {
  expect phones_in("المكتب (079 555 0123)") == ["079 555 0123"]
  expect phones_in("079 555 0123 (24 ساعة)") == ["079 555 0123"]
}

test "ranges, times and short numbers aren't phone numbers" {
  expect phones_in(each("البطاقات 1000-2000", "١٠٠ – ٢٠٠", "08:00 - 14:00", "25 kg", "+(")) == []
}

test "no phone number is made from the ends of dates, times and amounts" {
  expect phones_in(
    each("1/3/2027 - 15/3/2027", "٤/٣/٢٠٢٧ ١٠:٣٠", "100,000 - 200,000", "08.00 - 14.00", "250.000")
  ) == []
  expect phones_in("9:00 - 079 555 0100 10:30") == ["079 555 0100"]
}

test "a local number isn't mistaken for a range, or two numbers for a date" {
  expect phones_in("555-1234 or 117-117 or 0800-2222") == ["555-1234", "117-117", "0800-2222"]
  expect phones_in("079 555 0100{each("/", ",")}078 555 0101") == ["079 555 0100", "078 555 0101"]
}

test "splitting loses nothing" (picks: List<u8>) {
  alphabet = "0 1٢(+)-.:/,م".char_list()
  sentence = Text.from_chars(picks.map(pick => alphabet[pick % alphabet.size]))
  expect split_at_phones(sentence).map(stretch => stretch.text).join("") == sentence
}
