import ./digits
import ./language { texts }
import ./numbers

fn spelled(kind: FactKind, entry: Str, numerals: Numerals = :eastern) -> Both<Text>? {
  value = try Fact { kind, names: texts("it", "هو"), entry }.value()
  texts(value.spelled(:english, numerals), value.spelled(:arabic, numerals))
}

test "a date has its weekday, and Jordan's name for its month" {
  expect spelled(:date, "2027-03-04") == texts("Thursday 4 March 2027", "الخميس ٤ آذار ٢٠٢٧")
  expect spelled(:date, "2027-01-10", numerals: :western)
    == texts("Sunday 10 January 2027", "الأحد 10 كانون الثاني 2027")
}

test "every month and weekday has its Arabic name" {
  firsts =
    List.filled_by(12, month => spelled(:date, "2027-{(month + 1).zero_pad(2)}-01")?.arabic else "")
  expect firsts.map(first => first.replace(" ٢٠٢٧", "")) == [
    "الجمعة ١ كانون الثاني", "الاثنين ١ شباط", "الاثنين ١ آذار", "الخميس ١ نيسان", "السبت ١ أيار",
    "الثلاثاء ١ حزيران", "الخميس ١ تموز", "الأحد ١ آب", "الأربعاء ١ أيلول", "الجمعة ١ تشرين الأول",
    "الاثنين ١ تشرين الثاني", "الأربعاء ١ كانون الأول",
  ]
}

test "a time is on the twelve-hour clock" {
  expect spelled(:time, "00:05") == texts("12:05 am", "١٢:٠٥ صباحًا")
  expect spelled(:time, "11:59") == texts("11:59 am", "١١:٥٩ صباحًا")
  expect spelled(:time, "12:00") == texts("12:00 pm", "١٢:٠٠ ظهرًا")
  expect spelled(:time, "18:30") == texts("6:30 pm", "٦:٣٠ مساءً")
}

test "a phone number is in the digits of a keypad in both languages" {
  expect spelled(:phone, "٠٧٩ ٥٥٥ ٠١٢٣ ") == texts("079 555 0123", "079 555 0123")
}

test "an empty or half-typed entry has no value" (kind: FactKind) {
  expect spelled(kind, each("", "07")) is none
  expect spelled(:date, each("0027-03-04", "2027-02-29")) is none
}

test "dates and times have the same numbers in both languages" (
  date: Date,
  at: TimeOfDay,
  numerals: Numerals,
) {
  for value in [Value.date(date), :time(at)] {
    expect numbers.compare(value.spelled(:english, numerals), value.spelled(:arabic, numerals))
      is none
  }
}

// Reads a time back as someone would, in minutes after midnight.
fn minutes_read(spelling: Str) -> Int? {
  (clock, part_of_day) = spelling.cut(' ')
  (hour, minute) = Text.from_chars(clock.char_list().map(digits.western)).cut(':')
  is_morning = part_of_day is some("am" | "صباحًا")
  ((try hour.to_int()) % 12 + if is_morning { 0 } else { 12 }) * 60 + (try minute?.to_int())
}

test "every minute of the day reads back as itself in both languages" (numerals: Numerals) {
  for minutes in 0..24 * 60 {
    entry = "{(minutes / 60).zero_pad(2)}:{(minutes % 60).zero_pad(2)}"
    both = spelled(:time, entry, numerals: numerals) else panic("it's a time")
    expect minutes_read(both.english) == minutes and minutes_read(both.arabic) == minutes
  }
}

test "a shared phone number has the digits that were entered" (typed: u32, numerals: Numerals) {
  number = "07 {Int(typed).with_commas().replace(",", "-")}"
  expect spelled(:phone, numerals.write(" {number} ")) == texts(number, number)
}
