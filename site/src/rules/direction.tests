// What a reader sees of a number, a code, an address or a range, whatever is typed around it.
import sim { one_of }
import ./digits { Numerals }
import ./facts { Fact }
import ./helpers { with_random_digits }
import ./language { texts }
import ./screen { as_drawn }
import ./sentence { split_at_phones }
import ./wording { finished }

// Words of both languages and the signs between them, with or without spaces.
fn random_words() -> Text {
  pieces = ["و", "UN", "a.jo/", " ", " ", ":", "-", "/", "(", ")", "[", "]", "(UN)", "[UN]", "(و"]
  List.filled_by(Sim.below(5), _ => one_of(pieces)).join("")
}

test "a phone number shows as it was entered, whatever words and signs are around it" (
  language: Language,
  numerals: Numerals,
) {
  for _ in 0..40 {
    entry = with_random_digits(one_of([
      "(06) 4xx xxxx", "+962 79 5xx xxxx", "(+962) 6 5xx xxxx", "079-5xx-xxxx", "0795xxxxxx",
    ]))
    shared = Fact { kind: :phone, names: texts("it", "هو"), entry }
    number = numerals.write(one_of([entry, entry.replace("-", "_"), "*123*4#", "06/400 8000"]))
    (typed, shown) = if Sim.below(3) == 0 { (`{it}`, entry) } else { (number, number) }
    (before, after) = (one_of(["", "", "(B2) ", "1-C "]), one_of(["", "", "x", " 1-C"]))
    line = one_of(["", "و ", "و"]) + random_words() + before + typed + after + random_words()
    expect as_drawn(finished(line, language, [shared], numerals), language).contains(shown)
  }
}

fn random_code() -> Text {
  groups = List.filled_by(1 + Sim.below(3), _ => one_of(["x", "xx", "xxx", "0xxxxx", "xxC", "AB"]))
  with_random_digits(groups.join("-") + one_of(["C", "-C", "Cxxxxx", "-C-xx"]))
}

test "a code shows as it's typed, whatever words, signs and numbers are around it" (
  language: Language,
  numerals: Numerals,
) {
  for _ in 0..40 {
    code = random_code()
    before = one_of(["", "", "4 ", "1- ", "12 – ", "079 555 0123 ", "079-555-0123,", "1.", "9:30 "])
    after = one_of(["", "", " 5", " – 24", " 079 555 0123", "/2", ", {random_code()}"])
    line = one_of(["", "و ", "و"])
      + random_words().replace("a.jo", "")
      + numerals.write(before)
      + code
      + numerals.write(after)
      + random_words()
    expect as_drawn(finished(line, language, [], numerals), language).contains(code)
  }
}

test "a web address has no mark inside it" (language: Language) {
  for _ in 0..40 {
    number =
      with_random_digits(one_of(["079_5xx_xxxx", "2027-01-1x", "+962795xxxxxx", random_code()]))
    address = one_of([
      "wa.me/{number}",
      "https://a.jo/form_(new)/{number}",
      "a.jo/?id[0]={number}&b",
      "a.jo/call({number})/a",
      "{number.replace("+", "")}{one_of([".a.jo", "@a.jo"])}",
      one_of(["10.0.0.1/1-C", "https://a.jo/ملف/199-12C01234", "a.jo/ملف-1-C"]),
    ])
    line = one_of(["", "و ", "و:", "و (", "و (UN)", "و [UN]:"]) + address + one_of(["", " و", ")"])
    expect finished(line, language, [], :western).contains(address)
  }
}

// Its first end, its dash and its other end.
fn random_range() -> List<Text> {
  times: List<Text> = ["x.xx", "xx.xx", "0x.xx", "x.xxx", "07.xxx"]
  dates: List<Text> = [
    "x.x.2027", "0x.0x.2027", "xx-x-2027", "0x-0x-xxxx", "x-x.2027", "2027-0x-xx",
  ]
  (forms, dashes): (List<Text>, List<Text>) = if Sim.below(2) == 0 {
    (times, [" - ", "-", "–", " – ", " -", "_"])
  } else {
    (dates, [" - ", " – ", "  -  "])
  }

  [one_of(forms), one_of(dashes), one_of(forms)].map(part => with_random_digits(part))
}

test "a range runs as its line does, and joins no phone number, whatever numbers are beside it" (
  numerals: Numerals,
) {
  phone = numerals.write("079.555.0123")
  for _ in 0..40 {
    range = random_range().map(part => numerals.write(part))
    other = random_range().join("")
    before = one_of(["", "4 ", "2027 ", "4 - ", "12/03 ", "(", "+ ", "{other} / ", "{phone} "])
    after = one_of(["", ".", " 500", " - 24", ")", " (24)", "، {other}", " {other}", " - {phone}"])
    line = numerals.write("و {before}{range.join("")}{after}")
    found = split_at_phones(line).filter(it => it.kind.is_held).map(it => it.text)
    expect found == [before, after].filter(it => it.contains(phone)).map(_ => phone)

    // Like 8:30-11:30, one in 0 to 9 with a bare hyphen runs from the left after a held number.
    follows_held = finished(before, :arabic, [], numerals).contains("\u{202c}")
    expected = if numerals == :western and range[1] == "-" and follows_held {
      range.join("")
    } else {
      range[2] + Text.from_chars(range[1].char_list().reversed()) + range[0]
    }

    expect as_drawn(finished(line, :arabic, [], numerals), :arabic).contains(expected)

    // Eastern digits run together from the right in English too, so a word comes after the range.
    english = numerals.write("و {before}{range.join("")}") + " at{after}"
    expect as_drawn(finished(english, :english, [], numerals), :english).contains(range.join(""))
  }
}
