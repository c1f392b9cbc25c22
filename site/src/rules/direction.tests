// What a reader sees of a phone number or an address, whatever is typed around it.
import sim { one_of }
import ./digits { Numerals }
import ./facts { Fact }
import ./helpers { random_reference, random_words, with_random_digits }
import ./language { texts }
import ./screen { as_drawn }
import ./wording { finished }

test "a phone number shows as it was entered, whatever words and signs are around it" (
  language: Language,
  numerals: Numerals,
) {
  for _ in 0..40 {
    entry = with_random_digits(one_of([
      "(06) 4xx xxxx", "+962 79 5xx xxxx", "(+962) 6 5xx xxxx", "079-5xx-xxxx", "0795xxxxxx",
    ]))
    shared = Fact { kind: :phone, names: texts("it", "هو"), entry }
    number = numerals.write(one_of([entry, entry.replace("-", "_"), "*123*4#", "06/400 8000"]))
    (typed, shown) = if Sim.below(3) == 0 { (`{it}`, entry) } else { (number, number) }
    (before, after) = (one_of(["", "", "(B2) ", "1-C "]), one_of(["", "", "x", " 1-C"]))
    line = one_of(["", "و ", "و"]) + random_words() + before + typed + after + random_words()
    expect as_drawn(finished(line, language, [shared], numerals), language).contains(shown)
  }
}

test "a web address has no mark inside it" (language: Language) {
  for _ in 0..40 {
    number = with_random_digits(one_of([
      "079_5xx_xxxx", "2027-01-1x", "+962795xxxxxx", random_reference(),
    ]))
    address = one_of([
      "wa.me/{number}",
      "https://a.jo/form_(new)/{number}",
      "a.jo/?id[0]={number}&b",
      "a.jo/call({number})/a",
      "{number.replace("+", "")}{one_of([".a.jo", "@a.jo"])}",
      one_of(["10.0.0.1/1-C", "https://a.jo/ملف/199-12C01234", "a.jo/ملف-1-C"]),
    ])
    line = one_of(["", "و ", "و:", "و (", "و (UN)", "و [UN]:"]) + address + one_of(["", " و", ")"])
    expect finished(line, language, [], :western).contains(address)
  }
}
