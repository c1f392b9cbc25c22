import sim { one_of }
import ./digits { Numerals }
import ./helpers { random_reference, random_words }
import ./screen { as_drawn }
import ./wording { finished }

test "a reference gets one mark before it, and only if its first digits would part from it" {
  for (language, typed, marked) in [
    (Language.arabic, "و 199-12C01234 و(079-555-0100x)", "و ^199-12C01234 و(^079-555-0100x)"),
    (Language.arabic, "و 5kg JOR-1-C 8:30-11:30am", "و 5kg JOR-1-C 8:30-11:30am"),
    (Language.english, "سلمى 12C at 12C", "سلمى ^12C at 12C"),
    (Language.english, "Case 199-12C01234", "Case 199-12C01234"),
  ] {
    expect finished(typed, language, [], :western).replace("\u{200e}", "^") == marked
  }
}

test "a reference shows as it's typed, whatever words, signs and numbers are around it" (
  language: Language,
  numerals: Numerals,
) {
  for _ in 0..40 {
    reference = random_reference()
    before = one_of(["", "", "4 ", "1- ", "12 – ", "079 555 0123 ", "079-555-0123,", "1.", "9:30 "])
    after = one_of(["", "", " 5", " – 24", " 079 555 0123", "/2", ", {random_reference()}"])
    line = one_of(["", "و ", "و"])
      + random_words().replace("a.jo", "")
      + numerals.write(before)
      + reference
      + numerals.write(after)
      + random_words()
    expect as_drawn(finished(line, language, [], numerals), language).contains(reference)
  }
}
