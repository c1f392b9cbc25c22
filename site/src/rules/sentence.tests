import sim { one_of }
import ./digits { Numerals }
import ./helpers { phones_in, random_phone, with_random_digits }
import ./sentence { split_at_phones }

test "splitting a sentence at its phone numbers loses nothing" (picks: List<u8>) {
  alphabet = "0 1٢(+)-.:/,م".char_list()
  sentence = Text.from_chars(picks.map(pick => alphabet[pick % alphabet.size]))
  expect split_at_phones(sentence).map(span => span.text).join("") == sentence
}

test "a pasted phone number is found whole, whatever its spaces and dashes" {
  gap = each(
    "\u{2007}",
    "\u{2002}",
    "\u{2212}",
    "\u{2014}",
    "\u{640}",
    "\u{200b} ",
    "\u{a0}\u{2060}",
  )
  expect phones_in("اتصل 079{gap}555 0123.") == ["079{gap}555 0123"]
}

test "an underscore counts as a dash just between two digits" (numerals: Numerals) {
  expect phones_in("4 _079 555 0123_ 24") == ["079 555 0123"]
  expect split_at_phones("04_03_2027").map(span => span.kind) == [:dashed_date]
  for _ in 0..20 {
    typed = one_of([
      with_random_digits("0n-nxx-xxxx"), with_random_digits("nxx-xxxx"),
      with_random_digits("nx-nxxx"), "+962-79-555-0123/4",
    ])
    found = split_at_phones(numerals.write("اتصل {typed.replace("-", "_")} - 24"))
    expect found.map(it => Span { ..it, text: it.text.replace("_", "-") })
      == split_at_phones(numerals.write("اتصل {typed} - 24"))
  }
}

test "a character that can't be seen changes nothing that's found" (numerals: Numerals) {
  for _ in 0..20 {
    plain = numerals.write("من 1/3/2027 اتصل {random_phone()} أو 1000-2000")
    var pasted = plain.char_list()
    for _ in 0..3 { pasted.insert(Sim.below(pasted.size + 1), '\u{200c}') }
    found = phones_in(Text.from_chars(pasted))
    expect found.map(phone => phone.replace("\u{200c}", "")) == phones_in(plain)
  }
}
