import sim { one_of }
import ./digits { Numerals }
import ./helpers {
  grouped, phones_in, random_national, random_spaced_dash, set_in_arabic, with_random_digits,
}

test "a dash between spaces ends a whole number wherever it stands, and no other" {
  expect phones_in("1- 079 555 0123 - 24") == ["1- 079 555 0123"]
  expect phones_in("+963 11 555 0123 - 079 555 0123 - 24") == ["+963 11 555 0123 - 079 555 0123"]
  expect phones_in("0795550123 - 0785550123 - 24") == ["0795550123", "0785550123"]
  expect phones_in("079 555 0123/555 - 1234") == ["079 555 0123", "555 - 1234"]

  whole = each(
    "079 555 012 - 3",
    "079 555 0123 -24",
    "079 555 0123- 24",
    "079 555 01234 - 24",
    "+49 (0)30 - 123 - 456 - 78",
    "+963 - 11 - 555 - 0123 - 00963 - 11 - 555 - 0124",
    "012 - 079 - 555 - 0123",
    "001 - 002 - 003 - 004",
    "07 - 08 - 09 - 10 - 11 - 12",
    "0 - 10 - 20 - 30 - 40 - 50",
  )
  expect phones_in(whole) == [whole]
}

test "an ending that begins with 0 doesn't cut the number after it at a dash between spaces" (
  numerals: Numerals,
) {
  expect phones_in("اتصل 06-5550123/0757 - (03)-8535 - 396")
    == ["06-5550123/0757", "(03)-8535 - 396"]

  // Here it isn't clear where one ends, so they're held together.
  expect phones_in("06-2519742/071 - (079)-6844 - 276") == ["06-2519742/071 - (079)-6844 - 276"]

  for _ in 0..40 {
    first = one_of(["06-nxxxxxx", "079 nxx xxxx", "+962 6 nxx xxxx"])
      + one_of(["", "/x", "/0x"])
      + one_of(["/0x", "/07x", "/0xx", "/07xx", "/0xxx"])
    local = one_of(["nxxx xxx", "nxx xxxx", "nxx xx xx", "n xxx xxx"]).words().list()
    var second: Text = one_of(["03", "(03)", "079", "(079)", "+962 6", "00962-79"])
    for group in local { second.add(one_of([" ", "-", " - "]) + group) }

    numbers = [first, second].map(pattern => numerals.write(with_random_digits(pattern)))
    found = phones_in("اتصل {numbers.join(" - ")}")
    for number in numbers {
      expect (numbers, found.any(it => it.contains(number))) == (numbers, true)
    }
  }
}

test "a dash between spaces ends any whole Jordanian number" (numerals: Numerals) {
  for _ in 0..20 {
    prefix = one_of(["0", "+962 ", "+962 - ", "00962-", "962 ", "(+962) ", "+962 (0)"])
    number = one_of([
      prefix + grouped(random_national(), [" ", "-"]),
      prefix + grouped(random_national().replace("0", "4").replace("96", "95"), [" ", " - "]),
      one_of(["06/400 8000", "06 555 (0123)", "079.555.0123", "0800 - 22222", "079 - 555 - 0123"]),
      "06-5550123" + one_of(["/4", "/24", "/4/5", "/0124", "/0012"]),
    ])
    phone = numerals.write(number)
    (before, closing) = one_of([("اتصل ", ""), ("10:00 - ", ""), ("المكتب (", ")")])
    after =
      closing + random_spaced_dash() + numerals.write(one_of(["24 ساعة", "7", "9 - 11", "24/7"]))

    // Brackets inside brackets may leave the sentence's first one with the number.
    (shown, bold) = set_in_arabic(before + phone + after)
    if closing == ")" and number.has('(') {
      expect shown.ends_with("{phone}»{after}")
        and shown.replace("«", "").starts_with(before + phone)
    } else {
      expect (shown, bold) == ("{before}«{phone}»{after}", phone)
    }
  }
}
