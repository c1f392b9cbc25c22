import sim { one_of }
import ./language { texts }

const known: List<Fact> = [
  Fact { kind: :time, names: texts("shift 2", "الوردية"), entry: "09:00" },
  Fact { kind: :phone, names: texts("helpline", "الهاتف"), entry: "06 555 0123" },
  Fact { kind: :date, names: texts("date", "التاريخ"), entry: "" },
]

fn filled(text: Str, language: Language) -> Text {
  fill(text, language, known, :eastern).map(span => span.text).join("")
}

fn pinned(text: Str, language: Language) -> List<Text> {
  fill(text, language, known, :eastern).filter(span => span.is_pinned()).map(span => span.text)
}

test "either name of a fact gives its value, in the text's language" {
  expect filled(`From {shift 2} or { Shift 2 } or {الوردية}`, :english)
    == "From 9:00 am or 9:00 am or 9:00 am"
  expect filled(`من {shift 2}`, :arabic) == "من ٩:٠٠ صباحًا"
}

test "what can't be filled in stays in its braces" {
  expect filled(`On {date} at {gate}`, :english) == `On {date} at {gate}`
}

test "a mention that has lost a brace is unknown" {
  expect parse(`{date at {helpline}`, known)
    == [:words(""), :unknown(`{`), :words("date at "), :mention(1), :words("")]
  expect parse(`date}`, known).has(:unknown(`}`))
}

test "a name is matched whole, whatever its capitals and the spaces or marks around it" {
  expect parse("\{{each("helpline", " HelpLine ", "\u{200f}الهاتف ")}}", known)[1] == :mention(1)
  name = each("help", "helplines", "help line", "shift", "shift 3", "هاتف", "")
  expect parse("\{{name}}", known)[1] == :unknown("\{{name}}")
}

test "a digit in a fact's name isn't typed text" { expect typed_words(`1{shift 2}3`) == "1 3" }

test "phone numbers are pinned wherever there's Arabic, whether they're shared or typed" {
  expect pinned(`{helpline} / 079 555 0100`, :arabic) == ["06 555 0123", "079 555 0100"]
  expect pinned(`Ask for سلمى {helpline}`, :english) == ["06 555 0123"]
  expect pinned(`Call {helpline}`, :english) == []
}

test "a phone number is held the same whether it's all typed or its middle is shared" (
  numerals: Numerals,
) {
  for _ in 0..20 {
    (prefix, entry) = one_of([
      ("", "079 555 0123"),
      ("+", "962 6 555 0123"),
      ("0", "79 555 0123"),
      (
        one_of(["+962 ", "00962-", "00 962 ", "(+962) ", "+ 962 "]),
        one_of(["6 555 0123", "079 555 0123"]),
      ),
      (one_of(["06 ", "(06) ", "06-", "06_"]), "555 0123"),
    ])
    ending =
      numerals.write(one_of(["/4", "/24", "/0124", "-4", "_4", "/4 500"]).repeat(Sim.below(3)))
    before = one_of(["", "اتصل ", "هاتف:", "9:00 ", "المكتب ("]) + numerals.write(prefix)
    after = ending + one_of(["", ".", " 10:30", ") شكرًا", "/078 555 0101"])

    shared = Fact { kind: :phone, names: texts("it", "هو"), entry }
    expect finished(before + `{هو}` + after, :arabic, [shared], numerals)
      == finished(before + entry + after, :arabic, [], numerals)
  }
}

test "a short prefix before a shared number is held with it, and isn't taken for an amount" {
  expect pinned(`اتصل 00 962 {helpline}`, :arabic) == ["00 962 06 555 0123"]
  expect pinned(`{helpline} أو 94 444`, :arabic) == ["06 555 0123", "94 444"]
}

test "a dash between spaces ends a shared number too, after its endings" {
  expect pinned(`{helpline} - 24 ساعة`, :arabic) == ["06 555 0123"]
  expect pinned(`{helpline}/4 - 24 ساعة`, :arabic) == ["06 555 0123/4"]
}

test "a dash between spaces inside a shared number doesn't part it from its prefix" {
  two = Fact { kind: :phone, names: texts("it", "هو"), entry: "6 555 0123 - 555 0124" }
  spans = fill(`و +962 {هو}`, :arabic, [two], :western)
  expect spans.filter(span => span.is_pinned()).map(span => span.text) == ["+962 {two.entry}"]
}

test "a range of hours beside a shared number isn't taken for its prefix or its ending" {
  local = Fact { kind: :phone, names: texts("it", "هو"), entry: "555 0123" }
  spans = fill(`و 08.30 - 11.30 {هو}/8.30-11.30`, :arabic, [local], :western)
  expect spans.filter(span => span.is_pinned()).map(span => span.text) == ["555 0123"]
}

test "a short shared number doesn't take in the words back to an earlier number" {
  short = Fact { kind: :phone, names: texts("it", "هو"), entry: "911" }
  spans = fill("1000\u{200c}00-200000 اتصل " + `{هو}`, :arabic, [short], :western)
  expect spans.filter(span => span.is_pinned()).map(span => span.text) == ["911"]
}

test "a Latin letter doesn't hold a number that's after a space, before it, or in Eastern digits" {
  expect pinned(`Tel: {helpline}`, :arabic) == ["06 555 0123"]
  expect pinned("079 555-0100x", :arabic) == ["079 555-0100"]
  expect pinned("Tel:٠٧٩ ٥٥٥ ٠١٠٠", :arabic) == ["٠٧٩ ٥٥٥ ٠١٠٠"]
  expect pinned("Telهاتف:079 555 0100", :arabic) == ["079 555 0100"]
}

test "text that names no fact is left as it is" (picks: List<u8>) {
  text = picks.map(pick => [`{`, `}`, "م", "a"][pick % 4]).join("")
  expect filled(text, :english) == text
}

test "in English, only a list that follows Arabic is marked, and it isn't held" {
  for (typed, marked) in [
    ("سلمى 412 - 150 - 7 or 1 – 2", "سلمى ^412 - 150 - 7 or ^1 – 2"),
    ("سلمى 412\u{200b} - 150", "سلمى ^412\u{200b} - 150"),
    ("Zone ٤١٢ - ١٥٠ - 7 - 8", "Zone ٤١٢ - ^١٥٠ - ^7 - 8"),
    ("412 - 150 سلمى 7, 9:30 - 10:30", "412 - 150 سلمى 7, 9:30 - 10:30"),
    ("Zone 412 - 150", "Zone 412 - 150"),
    ("سلمى JOR-412 - 150", "سلمى JOR-412 - 150"),
  ] {
    expect finished(typed, :english, [], :western).replace("\u{200e}", "^") == marked
  }
}
