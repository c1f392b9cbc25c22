fn found(text: Str) -> List<Text> { numbers_in(text.char_list()) }

fn only(take english: List<Text>, take arabic: List<Text>) -> Mismatch {
  :different(Both { english, arabic })
}

test "a number is the same in Western, Arabic and Persian digits" {
  expect compare("25 kg for 6 people", "٢٥ كغ لـ ۶ أفراد") is none
  expect compare("25 kg", "2٥ كغ") is none
  expect compare("No numbers", "") is none
}

test "numbers that differ are named on each side" {
  expect compare("25 kg, gate 3", "٥٢ كغ، البوابة ٣") == only(["25"], ["52"])
  expect compare("2 blankets", "بطانيتان") == only(["2"], [])
  expect compare("3 bags", "٣ أكياس، البوابة ٣") == only([], ["3"])
  expect compare("½ litre", "¼ لتر") == only(["½"], ["¼"])
}

test "numbers that have changed places are flagged" {
  expect compare("2 blankets, 5 mats", "٥ بطانيات، ٢ حصيرة") == :reordered
}

test "marks inside a number are read as each language writes them" {
  expect found("1,500 ١٬٥٠٠ 1500 1,500,000") == ["1500", "1500", "1500", "1500000"]
  expect found("2.5 ٢٫٥ ٢,٥ 2.50") == ["2.5", "2.5", "2.5", "2.50"]
  expect found("Gates 1, 2 and ٣،٤.") == ["1", "2", "3", "4"]
  expect found("1\u{200f}5") == ["15"]
}

test "a dinar and a half isn't fifteen hundred dinars" {
  expect compare("JOD 1.500", "١٬٥٠٠ دينار") == only(["1.500"], ["1500"])
  expect found("100.000 100") == ["100", "100"]
  expect found("1,000 1.500.000 1.500") == ["1000", "1.500.000", "1.500"]
}

test "a half isn't five, and numbers in circles or raised are read" {
  expect compare("Add .5 litre", "أضف ٥ لتر") == only(["0.5"], ["5"])
  expect compare(".5 litre", "٠٫٥ لتر") is none
  expect found("No.5, wait...6") == ["5", "6"]
  expect compare("Gate ❶", "البوابة ❷") == only(["❶"], ["❷"])
  expect compare("9 m²", "٩ م³") == only(["²"], ["³"])
}

test "every sign that Unicode calls a number is read, among the Latin ones and the symbols" {
  for code in 0xa0..0x2800 {
    if code is 0x100..=0x1fff { continue }
    sign = Char(code)
    if unicode.category(sign).label.starts_with("N") { expect found("a{sign}b") == ["{sign}"] }
  }
}

test "a time is one number" {
  expect found("09:00 9 ٩:٣٠ 10:00 0") == ["9", "9", "9:30", "10", "0"]
  expect compare("9:30", "٣٠:٩") == only(["9:30"], ["30:9"])
}

test "a phone number's first zero counts" {
  expect compare("0791234567", "٧٩١٢٣٤٥٦٧") == only(["0791234567"], ["791234567"])
}

test "two whole numbers are flagged just when they differ" (a: u32, b: u32, numerals: Numerals) {
  english = "Bring {Int(a).with_commas()}."
  expect compare(english, numerals.write("أحضر {a}.")) is none
  expect (compare(english, numerals.write("أحضر {b}.")) is none) == (a == b)
}

test "two amounts are flagged just when they differ, or have different last zeros" (
  numerals: Numerals,
) {
  amounts = [0, 5, 50, 500, 1000, 1005, 1050, 1500, 10_000, 10_500, 15_000, 100_000, 1_500_000]
  for one in amounts {
    english = "JOD {(one / 1000).with_commas()}.{(one % 1000).zero_pad(3)} each"
    for other in amounts {
      fils = (other % 1000).zero_pad(3)
      for fraction in [fils, fils.trim_end_chars("0")] {
        arabic = numerals.write(
          "{other / 1000}{if fraction.is_empty() { "" } else { "٫" }}{fraction} دينار"
        )
        is_same = one == other and (fraction == fils or fraction.is_empty())
        expect (english, arabic, compare(english, arabic) is none) == (english, arabic, is_same)
      }
    }
  }
}

test "two dates with a point are flagged just when they differ" (numerals: Numerals) {
  mark = each(".", ",", "٫")
  for one in 1..=12 {
    for other in 1..=12 {
      arabic = numerals.write("يوم 15{mark}{other}")
      expect (one, other, compare("On 15.{one}", arabic) is none) == (one, other, one == other)
    }
  }
}

test "two times are flagged just when they differ, with or without their first zero" (
  numerals: Numerals,
) {
  times = [(0, 0), (0, 10), (1, 0), (1, 1), (1, 10), (10, 0), (10, 1), (10, 10), (20, 0), (2, 0)]
  for one in times {
    english = "At {one.0.zero_pad(2)}:{one.1.zero_pad(2)}."
    for other in times {
      arabic = numerals.write("الساعة {other.0}:{other.1.zero_pad(2)}")
      expect (english, arabic, compare(english, arabic) is none) == (english, arabic, one == other)
    }
  }
}
