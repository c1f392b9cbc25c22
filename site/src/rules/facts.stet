// A shared fact is a date, a time or a phone number. It has one value, which both languages show.
import json { Json }
import time { Date, TimeOfDay }
import ./dialing { read_phone }
import ./digits { Numerals }
import ./direction { without_controls }
import ./language { Both, Language }

// Jordan uses the Syriac names of the months, and not Egypt's or the Gulf's.
const arabic_months = [
  "كانون الثاني", "شباط", "آذار", "نيسان", "أيار", "حزيران",
  "تموز", "آب", "أيلول", "تشرين الأول", "تشرين الثاني", "كانون الأول",
]

table Weekday | english: Str | arabic: Str {
  monday      | "Monday"     | "الاثنين"
  tuesday     | "Tuesday"    | "الثلاثاء"
  wednesday   | "Wednesday"  | "الأربعاء"
  thursday    | "Thursday"   | "الخميس"
  friday      | "Friday"     | "الجمعة"
  saturday    | "Saturday"   | "السبت"
  sunday      | "Sunday"     | "الأحد"
}

pub type FactKind = date | time | phone
pub type Value = date(Date) | time(TimeOfDay) | phone(Text)

// A text mentions a fact by either of its names. `entry` is whatever its field holds, so that a
// half-typed phone number leaves the fact with no value, and not with its old one.
pub data Fact { kind: FactKind, names: Both<Text>, entry: Text }
pub Fact is Json

pub fn Fact.value(self) -> Value? {
  match @kind {
    :date => {
      date = try Date.parse(@entry)

      // A date field takes "27" for the year 27.
      if date.year < 1000 { none } else { :date(date) }
    }
    :time => :time(try TimeOfDay.parse(@entry))
    :phone => :phone(Text.from_chars(try read_phone(@entry)).trim())
  }
}

// This is only warned of, since the number may be of a kind that the page doesn't know.
pub fn Fact.is_miscounted(self) -> Bool {
  @value() is some(:phone(number)) and dialing.is_miscounted(number)
}

pub fn Fact.is_named(self, name: Str) -> Bool {
  claim if name == @names.english or name == @names.arabic { result }

  name_key(name) == name_key(@names.english) or name_key(name) == name_key(@names.arabic)
}

pub fn is_valid_name(name: Str) -> Bool {
  not name_key(name).is_empty() and not name.has('{') and not name.has('}')
}

fn name_key(name: Str) -> Text { without_controls(name).trim().lower_ascii() }

// `numerals` are those of Arabic dates and times.
pub fn Value.spelled(self, language: Language, numerals: Numerals) -> Text {
  claim if self is :phone(number) { result == number }

  match (self, language) {
    (:date(date), :english) => "{weekday(date).english} {short_date(date, :english)}"
    (:date(date), :arabic) => numerals.write("{weekday(date).arabic} {short_date(date, :arabic)}")
    (:time(at), :english) => "{on_the_clock(at)} {if at.hour < 12 { "am" } else { "pm" }}"
    (:time(at), :arabic) => numerals.write("{on_the_clock(at)} {arabic_part_of_day(at.hour)}")
    (:phone(number), _) => number
  }
}

// A date with no weekday, in 0 to 9.
pub fn short_date(date: Date, language: Language) -> Text {
  month = if language == :english {
    time.month_names[date.month - 1]
  } else {
    arabic_months[date.month - 1]
  }

  "{date.day} {month} {date.year}"
}

fn weekday(date: Date) -> Weekday { Weekday.all[date.weekday() - 1] }

fn on_the_clock(at: TimeOfDay) -> Text { "{(at.hour + 11) % 12 + 1}:{at.minute.zero_pad(2)}" }

table arabic_part_of_day(hour: Int) -> Str {
  0..=11  => "صباحًا"
  12..=14 => "ظهرًا"
  else    => "مساءً"
}
