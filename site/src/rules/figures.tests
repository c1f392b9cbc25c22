import sim { one_of }
import ./digits { Numerals }
import ./helpers { phones_in, random_digits, set_in_arabic, with_random_digits }

test "no phone number is made from the ends of dates, times and amounts" {
  expect phones_in(
    each("1/3/2027 - 15/3/2027", "٤/٣/٢٠٢٧ ١٠:٣٠", "100,000 - 200,000", "08.00 - 14.00", "250.000")
  ) == []
  expect phones_in("9:00 - 079 555 0100 10:30") == ["079 555 0100"]
}

test "a list's number and a slash don't make a date out of the area prefix after them" {
  phone = each("06 555 0123", "06/400 8000", "06/4008 000", "06/4008000", "06.555.0123")
  expect phones_in("1/{phone}") == [phone]
}

test "dates and times with slashes are never taken for a phone number" (numerals: Numerals) {
  for _ in 0..20 {
    form =
      one_of(["n/n/2027", "0n/0n/2027", "1x/0n/27", "2027/0n/1x", "1448/n/n", "0n/0n", "0n/2027"])
    dates = List.filled_by(1 + Sim.below(3), _ => form).join(one_of([" - ", "-", " ", "، "]))
    time = one_of(["", " 9", " 0n:30", " 08:00/14:00", " الساعة 08.00/14.00"])
    expect phones_in(numerals.write(with_random_digits(dates + time))) == []
  }
}

test "two short groups are held just when the second has three digits" (numerals: Numerals) {
  for first in 1..=4 {
    for second in 1..=5 - first {
      number =
        numerals.write(random_digits(first) + one_of([" ", "\u{a0}"]) + random_digits(second))
      (before, after) = one_of([("", ""), ("اتصل ", "."), ("هاتف/", " / 24"), ("(", ") 9:30")])
      shown = if second == 3 { "«{number}»" } else { number }
      expect set_in_arabic(before + number + after) == (before + shown + after, "")
    }
  }
}
