import ./language { texts }
import ./numbers

fn spelled(kind: FactKind, entry: Str, numerals: Numerals = :eastern) -> Both<Text>? {
  value = try Fact { kind, names: texts("it", "هو"), entry }.value()
  texts(value.spelled(:english, numerals), value.spelled(:arabic, numerals))
}

test "a date has its weekday, and Jordan's name for its month" {
  expect spelled(:date, "2027-03-04") == texts("Thursday 4 March 2027", "الخميس ٤ آذار ٢٠٢٧")
  expect spelled(:date, "2027-01-10", numerals: :western)
    == texts("Sunday 10 January 2027", "الأحد 10 كانون الثاني 2027")
}

test "every month and weekday has its Arabic name" {
  firsts =
    List.filled_by(12, month => spelled(:date, "2027-{(month + 1).zero_pad(2)}-01")?.arabic else "")
  expect firsts.map(first => first.replace(" ٢٠٢٧", "")) == [
    "الجمعة ١ كانون الثاني", "الاثنين ١ شباط", "الاثنين ١ آذار", "الخميس ١ نيسان", "السبت ١ أيار",
    "الثلاثاء ١ حزيران", "الخميس ١ تموز", "الأحد ١ آب", "الأربعاء ١ أيلول", "الجمعة ١ تشرين الأول",
    "الاثنين ١ تشرين الثاني", "الأربعاء ١ كانون الأول",
  ]
}

test "a time is on the twelve-hour clock" {
  expect spelled(:time, "00:05") == texts("12:05 am", "١٢:٠٥ صباحًا")
  expect spelled(:time, "11:59") == texts("11:59 am", "١١:٥٩ صباحًا")
  expect spelled(:time, "12:00") == texts("12:00 pm", "١٢:٠٠ ظهرًا")
  expect spelled(:time, "18:30") == texts("6:30 pm", "٦:٣٠ مساءً")
}

test "a phone number is in the digits of a keypad in both languages" {
  expect spelled(:phone, "٠٧٩ ٥٥٥ ٠١٢٣ ") == texts("079 555 0123", "079 555 0123")
}

test "an empty or half-typed entry has no value" (kind: FactKind) {
  expect spelled(kind, each("", "07")) is none
  expect spelled(:date, each("0027-03-04", "2027-02-29")) is none
}

test "dates and times have the same numbers in both languages" (
  date: Date,
  at: TimeOfDay,
  numerals: Numerals,
) {
  for value in [Value.date(date), :time(at)] {
    expect numbers.compare(value.spelled(:english, numerals), value.spelled(:arabic, numerals))
      is none
  }
}
