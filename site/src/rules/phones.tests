import sim { one_of }
import ./digits { Numerals }
import ./helpers {
  grouped, phones_in, random_digits, random_national, random_phone, set_in_arabic,
  with_random_digits,
}

test "a phone number is found in a sentence, however it's grouped" {
  phone = each(
    "079 555 0123",
    "+962 6 555-0123",
    "(06) 555 0123",
    "(+962) 79 555",
    "٠٧٩ ٥٥٥ ٠١٢٣",
    "06 - 5550123",
    "+962.79.555",
    "117 117",
    "962-79-555",
    "00962.2-2000000",
    "+963 11/5550123",
    "962 20 20/00962",
  )
  expect phones_in("اتصل على {phone}. شكرًا") == [phone]
}

test "a phone number doesn't take the sentence's own brackets" {
  expect phones_in("المكتب (079 555 0123)") == ["079 555 0123"]
  expect phones_in("079 555 0123 (24 ساعة)") == ["079 555 0123"]
  expect phones_in("079 555 0123 (24)") == ["079 555 0123"]
  expect phones_in("2027 (1448-1449)") == []
}

test "a number keeps the brackets around its own last groups" {
  phone = each("06 555 (0123)", "+962 (79 555 0123)", "(079) (555) (0123)")
  expect phones_in("اتصل {phone}{each(".", " (24 ساعة)")}") == [phone]
}

test "a slash parts two numbers only if each is full" {
  numbers = each(
    ["06/400 8000", "06/400 8001"],
    ["06-5550123/4", "+962 79 555 0100"],
    ["00962 79/555 0100", "00962 78/555 0101"],
    ["02 2000000/0/0/0", "00962 77 / 2000000"],
    ["06-5550123/4", "03/2012 345"],
    ["06 555 01 23", "03/2012 345"],
    ["02 2000000/0700/1000", "02/2000000"],
    ["079 555 0100", "117 117"],
    ["0049 30/1234567", "079 555 0100"],
  )
  expect phones_in("{numbers[0]}/{numbers[1]}") == [numbers[0], numbers[1]]
}

test "endings that begin with 0 don't begin another number" {
  phone = each("02 2000000/01", "02 2000000/0010/0000/0000", "02 2000000/0000/0010/0000")
  expect phones_in("{phone} 2027/3/15") == [phone]
  expect phones_in("02 200 2000/0700/0000 / 24") == ["02 200 2000/0700/0000"]
  expect phones_in("02 2000000/00 - 077 2000/000") == ["02 2000000/00", "077 2000/000"]

  second = "(02) 200 2000/1/2"
  expect phones_in("02 2000000/0524 - {second}") == ["02 2000000/0524", second]
  expect phones_in("02 2000000/01/00/{second}") == ["02 2000000/01/00", second]
}

test "a plus, a star or a hash with another meaning isn't part of a phone number" {
  expect phones_in(each("100 + 250000", "أرز + 10251-10500", "5*3", "#4", "*100* #إغاثة")) == []
  expect phones_in("079 555 0100 + 078 555 0101") == ["079 555 0100", "078 555 0101"]
  expect phones_in("اتصل + 963 11 555 0123") == ["+ 963 11 555 0123"]
}

fn random_keypad_sequence() -> Text {
  start = one_of(["*", "#", "**", "*#"]) + one_of(["xx", "xxx"])
  with_random_digits(start + one_of(["*x", "*xxxx", "*079 xxx xxxx"]).repeat(Sim.below(3)) + "#")
}

test "every phone number is found whole, and takes nothing from its sentence" (numerals: Numerals) {
  for _ in 0..20 {
    phone =
      numerals.write(if Sim.below(5) == 4 { random_keypad_sequence() } else { random_phone() })
    before = one_of(["", "اتصل ", "هاتف:", "* ", "9:00 - ", "4/3/2027 ", "24/7 ", "هاتف/"])
    after = one_of(["", ".", "، شكرًا", " 10:30", " 15/3/2027", " 2027/3/15", " / 24", " (24 ساعة)"])
    expect phones_in(numerals.write(before + phone + after)) == [phone]
  }
}

test "a number with any country's prefix, or a bare 962, is found whole" (numerals: Numerals) {
  for _ in 0..20 {
    var pattern = one_of(["+nxx", "+ nxx", "00nxx", "+nx", "962"]) + one_of([" ", "-"]) + "nx"
    for group in one_of(["nxxxxxx", "nxx xxxx", "nx xxxxx"]).words() {
      pattern.add(one_of([" ", "-", "/"]) + group)
    }

    phone = numerals.write(with_random_digits(pattern))
    expect phones_in("اتصل {phone}.") == [phone]
  }
}

test "a number with brackets around any of its groups is found whole" (numerals: Numerals) {
  for _ in 0..20 {
    pattern = one_of(["06 nxx xxxx", "079 nxx xx xx", "+962 79 nxx xxxx", "00963 11 nxx xxxx"])
    var groups: List<Text> = with_random_digits(pattern).words().list().map(group => "{group}")

    // Brackets around all of it are the sentence's.
    first = Sim.below(groups.size)
    last = first + Sim.below(groups.size - max(first, 1))
    groups[first] = "(" + groups[first]
    groups[last].add(")")
    phone = numerals.write(groups.join(one_of([" ", "-"])))
    expect phones_in("اتصل {phone}{one_of([".", " (24 ساعة)"])}") == [phone]
  }
}

test "no phone number is cut in two, whatever numbers are beside it" (numerals: Numerals) {
  for _ in 0..20 {
    numbers = List.filled_by(1 + Sim.below(3), _ => numerals.write(random_phone()))
    before = numerals.write(one_of(["", "1- ", "911 - ", "البوابة 2 "]))
    sentence = before + numbers.join(one_of(["/", " / ", " - ", ",", "، "]))
    found = phones_in(sentence).join(" | ")
    for number in numbers { expect found.contains(number) }
  }
}

test "a whole number that begins with 962 is a phone number, however it's cut" (
  numerals: Numerals,
) {
  gaps = ["-", "–", " ", " - "]
  for _ in 0..20 {
    rest = grouped(one_of(["", "0"]) + random_national(), gaps)
    phone = numerals.write("962{one_of(["", "-", "–", " ", " - "])}{rest}")
    expect set_in_arabic("اتصل {phone}.") == ("اتصل «{phone}».", phone)
  }
}

test "a short start with a plus goes on across a spaced slash, if it then has eight digits" (
  numerals: Numerals,
) {
  for _ in 0..20 {
    start =
      one_of(["+963 11", "+963-1", "+49", "(+963) 11", "+963 (11)", "(+20)", "+49/30", "+4 / 9"])
    count = start.bytes.count(byte => byte.is_digit())
    slash = one_of([" / ", "/ ", " /"])
    rest = grouped("5" + random_digits(7 - count + Sim.below(5)), [" ", "-"])
    phone = numerals.write(start + slash + rest)
    expect set_in_arabic("اتصل {phone}.") == ("اتصل «{phone}».", phone)

    other = one_of(["5".repeat(7 - count), "15/3/2027", "10:30", "100,000", "ساعة"])
    apart = numerals.write("اتصل {start}{slash}{other}")
    expect set_in_arabic(apart) == (apart, "")
  }
}
