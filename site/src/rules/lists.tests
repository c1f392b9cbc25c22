import sim
import ./digits { Numerals }
import ./helpers { phones_in, random_digits, random_spaced_dash, set_in_arabic }

test "a list is held only if it looks like a phone number" {
  held = each(
    "79 - 555 - 0123",
    "+49 - 30 - 123",
    "962 - 79 - 55 - 51 - 234",
    "79 - 555 1234",
    "555 - 1234",
  )
  expect phones_in(held) == [held]
  expect phones_in("24 - 962 - 79 - 555 - 1234 - 7") == ["962 - 79 - 555 - 1234"]
  expect phones_in("412 - 962795550123") == ["962795550123"]
  for first in [940, 980, 9601] {
    expect phones_in(List.filled_by(40, at => "{first + at}").join(" - ")) == []
  }
}

test "whole numbers with just spaced dashes between them are separate" (numerals: Numerals) {
  for _ in 0..20 {
    numbers =
      List.filled_by(2 + Sim.below(5), _ => "{1 + Sim.below(8)}" + random_digits(Sim.below(6)))
    list = numerals.write(numbers.join(random_spaced_dash()))
    is_local_number = numbers.map(number => number.size) == [3, 4]
    shown = if is_local_number { "«{list}»" } else { list }
    expect set_in_arabic("الأرقام {list}.") == ("الأرقام {shown}.", "")
  }
}
