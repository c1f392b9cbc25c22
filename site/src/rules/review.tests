import sim { one_of }
import ./digits { Numerals }
import ./facts { FactKind }
import ./helpers { example, example_saying, with_random_digits }
import ./language { texts }
import ./starters

fn all_problems(notice: Notice) -> List<Problem> {
  notice.pairs().flat_map(pair => problems(pair, notice.facts))
}

test "the example is ready, and an unwritten notice isn't" {
  expect is_ready(example())
  expect example().pairs().all(pair => number_mismatch(pair.text) is none)
  expect not is_ready(starters.blank()) and not is_ready(Notice { facts: [] })
}

test "an edit to any line in either language stops the export until it's confirmed" {
  var notice = example()
  id = each(1..=11)
  notice.apply(:write(id, each(Language.english, Language.arabic), "Changed"))
  expect not is_ready(notice) and unfinished(notice).map(pair => pair.id) == [id]
  for language in Language.all { notice.apply(:write(id, language, "Changed")) }
  expect not is_ready(notice)
  notice.apply(:confirm(id, texts("Changed", "Changed")))
  expect is_ready(notice)
}

test "a new value for a fact makes nothing stale, but a missing one stops the export" {
  var notice = example()
  notice.apply(:enter_fact("helpline", "079 555 0199"))
  expect is_ready(notice)
  notice.apply(:enter_fact("helpline", "07"))
  expect all_problems(notice).first() == :fact_without_value(3)
}

test "confirming doesn't let the two languages give different facts" {
  expect all_problems(example_saying(`At {opens}`, `في {النهاية}`))
    == [:fact_left_out(1, :arabic), :fact_left_out(2, :english)]
  expect all_problems(example_saying(`At {open}`, "صباحًا")) == [:unknown_fact(`{open}`)]
}

test "the language that's missing is named" {
  expect all_problems(example_saying("Gate", "")) == [:untranslated(:arabic)]
  expect all_problems(example_saying("", "البوابة")) == [:untranslated(:english)]
}

test "numbers that differ can be confirmed, and a fact's name isn't one" {
  expect is_ready(example_saying("2 blankets", "بطانيتان"))
  expect number_mismatch(texts("2 blankets", "بطانيتان")) is not none
  expect number_mismatch(texts(`On {day 2}`, `في {اليوم الثاني}`)) is none
}

test "a phone number that has lost a zero is flagged" {
  expect number_mismatch(texts("Call 06 555 0123", "اتصل ٦ ٥٥٥ ٠١٢٣"))
    == :different(Both<List<Text>> { english: ["06"], arabic: ["6"] })
  expect number_mismatch(texts("079 555 01 23", "079 555 1 23")) is not none
  expect number_mismatch(texts("079.5550100", "079.55501")) is not none
}

test "a phone number is flagged whichever digit it loses, and not otherwise" (numerals: Numerals) {
  for _ in 0..10 {
    pattern =
      one_of(["0n nxx xxxx", "07n nxx xx xx", "07n.nxxxxxx", "+962-n-nxx.xxxx", "(0n) nxxxxxx"])
    whole = with_random_digits(pattern, x: "0005", n: "789")
    expect number_mismatch(texts("Call {whole}.", numerals.write("اتصل {whole}"))) is none
    for at in 0..whole.size {
      if not whole[at].is_digit() { continue }
      short = whole[..at] + whole[at + 1..]
      for text in [texts(whole, numerals.write(short)), texts(short, numerals.write(whole))] {
        expect (text, number_mismatch(text) is none) == (text, false)
      }
    }
  }
}

test "what only has a phone number's shape may be written another way" {
  expect number_mismatch(texts("Tokens 751-1000", "من ٧٥١ إلى ١٠٠٠")) is none
  expect number_mismatch(texts("On 04-03-2027", "في ٤/٣/٢٠٢٧")) is none
  expect number_mismatch(texts("On 2027-03-04", "في ٢٠٢٧/٣/٤")) is none
  expect number_mismatch(texts("101 - 102 - 103", "١٠١، ١٠٢، ١٠٣")) is none
  expect number_mismatch(texts("06 555 0123", "(06) 555-0123")) is none
}

test "facts of one kind that change places are flagged, and can be confirmed" (kind: FactKind) {
  known = ["a", "b", "c"].map(name => Fact { kind, names: texts(name, "{name}ع"), entry: "" })
  expect are_facts_reordered(texts(`{a} {b} {c}`, `{aع} {cع} {b}`), known)
  expect are_facts_reordered(texts(`{a} {b} {a}`, `{b} {a} {b}`), known)
  expect not are_facts_reordered(texts(`{c} {a} {c}`, `{cع} {cع} {a}`), known)

  // A fact that's left out has a flag of its own.
  expect not are_facts_reordered(texts(`{a} {b} {c}`, `{b} {a}`), known)
  expect is_ready(example_saying(`{opens} to {closes}`, `{النهاية} إلى {البداية}`))
}
