// The order in which numbers show on the poster, in the editor and in the messages, and which of
// them are bold or get a note.
import test_tabs { BrowserTab, css, open_tab }
import ../rules/digits { Numerals }
import ../rules/direction { without_controls }
import ../rules/helpers { with_holds_shown }
import ../rules/language { Language }
import ../rules/screen { as_drawn }
import ../steps { left_to_right }

with test_tabs

// What the notes about phone numbers say under the line about the gate.
fn phone_notes(tab: BrowserTab) -> List<Text> {
  steps.flags(tab, steps.gate)
    .filter_map(flag => without_controls(try flag.cut_text("readers will see ").1))
}

fn bold_words(tab: BrowserTab) -> List<Text> {
  tab.texts(css("#poster [data-line='7'] [font-weight='700']")).map(word => without_controls(word))
}

fn bold_arabic(tab: BrowserTab) -> Text {
  without_controls(tab.texts(css("#poster [data-line='7'] .arabic [font-weight='700']")).join(" "))
}

// The line about the gate in the Arabic message, with whatever is held left to right in « and ».
fn in_arabic_message(tab: BrowserTab) -> Text {
  tab.click("Text messages")
  shown = tab.texts(css("#message-arabic p"))[0]
  tab.click("Poster")
  line = (shown.cut_text("المكان:").1 else "").cut_text("للمساعدة").0.trim()
  with_holds_shown(line)
}

// The line about the gate in the message that Copy gives.
fn sent_gate(tab: BrowserTab, language: Language) -> Text {
  title = if language == :english { "Where:\n" } else { "المكان:\n" }
  (steps.full_message(tab, language).cut_text(title).1 else "").cut('\n').0
}

// The line about the gate as it's drawn in Arabic, on the poster and then in the message that Copy
// gives. The poster's lines are put side by side.
fn drawn_in_arabic(tab: BrowserTab) -> List<Text> {
  lines = tab.texts(css("#poster [data-line='7'] .arabic text")).reversed()
  on_poster = lines.map(line => as_drawn(line, :arabic)).join(" ")
  [on_poster, as_drawn(sent_gate(tab, :arabic), :arabic)]
}

test "a shared phone number reads from left to right in the poster's Arabic" {
  expect left_to_right(open_tab("/"), 8).starts_with("+962 6 555 0123")
}

test "a typed phone number reads from left to right in any numerals, and moves no neighbor" {
  tab = open_tab("/")
  for phone in ["079 555 0100", "٠٧٩ ٥٥٥ ٠١٠٠", "+۹۶۲ ۶ ۵۵۵"] {
    tab.type(steps.arabic_gate, "هاتف {phone} / 24")
    expect left_to_right(tab, steps.gate).words().list().join(" ") == "24 / {phone} هاتف"
  }
}

test "slashes, a spaced plus and stars show as typed in the poster, the editor and the message" {
  set_time_limit(120s)
  tab = open_tab("/")
  numerals = each(Numerals.western, Numerals.eastern)
  for typed in ["06/400 8000", "06-5550123/4", "0795550123/4", "+ 962 79 555 0123", "*123*4#"] {
    phone = numerals.write(typed)
    held = "\u{202d}{phone}\u{202c}"
    tab.type(steps.arabic_gate, "اتصل {phone}")
    expect left_to_right(tab, steps.gate) == "{phone} اتصل"
    expect phone_notes(tab) == ["{phone}."]
    tab.click("Text messages")  // The editor shows the finished line once the focus has left it.
    expect tab.texts(css("#line-7 .as-read .phone"))[0].contains(held)
    expect tab.texts(css("#message-arabic p"))[0].contains(held)
    tab.click("Poster")
  }
}

test "two full numbers keep their own order, and two dates still run from the right" {
  tab = open_tab("/")
  for numerals in Numerals.all {
    (first, second) = (numerals.write("079 555 0100"), numerals.write("078 555 0101"))
    tab.type(steps.arabic_gate, "اتصل {first}/{second}")
    expect left_to_right(tab, steps.gate).starts_with("{second} / {first}")
    expect phone_notes(tab) == ["{first}.", "{second}."]

    tab.type(steps.arabic_gate, numerals.write("من 1/3/2027 - 15/3/2027"))
    expect left_to_right(tab, steps.gate) == numerals.write("15/3/2027 - 1/3/2027 من")
    expect phone_notes(tab) == []
  }
}

test "a shared phone number stays in order with an ending or a prefix that's typed beside it" {
  tab = open_tab("/")
  tab.type("Value of helpline", "6 555 0123")
  for (typed, shown) in [(`{الهاتف}/4`, "6 555 0123/4"), (`+962 {الهاتف}`, "+962 6 555 0123")] {
    tab.type(steps.arabic_gate, "اتصل {typed}")
    expect left_to_right(tab, steps.gate) == "{shown} اتصل"
  }
}

test "a web address or a reference with a long number in it shows as it's typed in Arabic" {
  tab = open_tab("/")
  for typed in ["JOR-012345", "a.jo/2027-01-12", "012345AB", "B12 - 079 555 0100"] {
    tab.type(steps.arabic_gate, "رمز {typed}")
    expect left_to_right(tab, steps.gate).replace(" ", "") == "{typed}رمز".replace(" ", "")
  }
}

test "a shared time stays in one piece after a name in the other language" {
  tab = open_tab("/")
  tab.type(steps.english_gate, `At النور {opens}`)
  expect left_to_right(tab, steps.gate, language: :english) == "At النور 9:00 am"
}

test "every fact is read in its place, whichever language's words are on each side" {
  set_time_limit(120s)
  tab = open_tab("/")
  tab.type("Value of date", "2027-05-03")
  tab.click(each("123", "١٢٣"))
  for (language, field) in [
    (Language.english, steps.english_gate),
    (Language.arabic, steps.arabic_gate),
  ] {
    for (before, after) in [("UN", "دار"), ("دار،", "UN")] {
      for fact in [`{opens}`, `{date}`] {
        tab.type(field, "{before} {fact} {after}")
        seen = left_to_right(tab, steps.gate, language: language).words().list()
        as_read = if language == :arabic { seen.reversed() } else { seen }
        expect as_read == steps.on_poster(tab, steps.gate, language).words().list()
      }
    }
  }
}

test "a range is plain, has no note, and runs from the right" {
  tab = open_tab("/")
  numerals = each(Numerals.western, Numerals.eastern)
  for typed in ["9751-10000", "962-10000", "1-10000", "9751 - 10000"] {
    range = numerals.write(typed)
    tab.type(steps.english_gate, "Tokens {range}")
    tab.type(steps.arabic_gate, "الأرقام {range}")
    expect bold_words(tab) == [] and phone_notes(tab) == []
    expect tab.texts(css("#poster [data-line='7'] .arabic text")) == ["الأرقام {range}"]
  }

  expect left_to_right(tab, steps.gate) == numerals.write("10000 - 9751 الأرقام")
}

test "what could be a range or a local number is held left to right, isn't bold, and has a note" {
  set_time_limit(120s)
  tab = open_tab("/")
  numerals = each(Numerals.western, Numerals.eastern)
  for (typed, could_be_range) in [
    ("751-1000", true), ("555-1234", true), ("0800-2222", false), ("117-117", false),
  ] {
    number = numerals.write(typed)
    tab.type(steps.english_gate, "No. {number}")
    tab.type(steps.arabic_gate, "رقم {number}")
    expect tab.has_text(css("#poster [data-line='7'] .arabic"), "\u{202d}{number}\u{202c}")
    if could_be_range {
      expect bold_words(tab) == []
      expect phone_notes(tab) == ["{number}. If it’s a range, write it with إلى."]
    } else {
      expect bold_words(tab) == [number, number] and phone_notes(tab) == ["{number}."]
    }
  }
}

test "962 with no plus, a foreign number with a spaced slash, and 94 444 are held in order" {
  set_time_limit(120s)
  tab = open_tab("/")
  numerals = each(Numerals.western, Numerals.eastern)
  for (typed, is_bold) in [
    ("962-795550123", true),
    ("962-65550123", true),
    ("962 - 795550123", true),
    ("+963 11 / 555 0123", true),
    ("94 444", false),
    ("12 500", false),
  ] {
    number = numerals.write(typed)
    tab.type(steps.arabic_gate, "اتصل {number}")
    expect in_arabic_message(tab) == "اتصل «{number}»"
    expect left_to_right(tab, steps.gate) == "{number} اتصل"
    expect bold_arabic(tab) == if is_bold { number } else { "" }
    expect phone_notes(tab) == ["{number}."]
  }
}

test "a number after brackets, one with underscores, a reference and an address show as entered" {
  set_time_limit(120s)
  (english, arabic, shown) = each(
    (`Call (UNHCR):{helpline}`, `اتصلوا بالمفوضية (UNHCR):{الهاتف}`, "(06) 400 8000"),
    ("Call (WhatsApp)+962 79 555 0123", "اتصلوا (WhatsApp)+962 79 555 0123", "+962 79 555 0123"),
    ("Call 079_555_0123", "اتصلوا ٠٧٩_٥٥٥_٠١٢٣", "٠٧٩_٥٥٥_٠١٢٣"),
    ("Case 199-12C01234", "الملف 199-12C01234", "199-12C01234"),
    ("See wa.me/962795550123", "انظروا wa.me/962795550123", "wa.me/962795550123"),
  )
  tab = open_tab("/")
  tab.type("Value of helpline", "(06) 400 8000")
  steps.rewrite_gate(tab, english, arabic)
  expect steps.status(tab) == ["Ready to export"]
  for line in drawn_in_arabic(tab) { expect line.contains(shown) }
  if shown.starts_with("wa.me") { expect (tab.copied() else "").contains(" {shown}\n") }
}

test "hours with points, amounts and two dates are plain ranges, which run from the right" {
  set_time_limit(120s)
  (english, word, numerals, shown) = each(
    ("Men 8.30 - 11.30", "الرجال", Numerals.eastern, "11.30 - 8.30"),
    ("Men 8.30-11.30", "الرجال", Numerals.western, "11.30-8.30"),
    ("JD 7.500 - 12.500", "المبلغ", Numerals.eastern, "12.500 - 7.500"),
    ("Open 28.1.2027 - 3.2.2027", "الدوام", Numerals.eastern, "3.2.2027 - 28.1.2027"),
    ("Open 12-1-2027 - 14-1-2027", "الدوام", Numerals.eastern, "14-1-2027 - 12-1-2027"),
  )
  tab = open_tab("/")
  steps.rewrite_gate(tab, english, numerals.write("{word} {english.cut(' ').1 else ""}"))
  expect bold_words(tab) == [] and steps.flags(tab, steps.gate) == []
  for line in drawn_in_arabic(tab) { expect line.starts_with(numerals.write(shown)) }
}

test "hours with points raise no flag and cost nothing, and a number with points is still dialed" {
  set_time_limit(120s)
  tab = open_tab("/")
  steps.rewrite_gate(tab, "Open 9.00 - 14.00", "الدوام من ٩ إلى ١٤")
  expect steps.flags(tab, steps.gate) == []

  steps.rewrite_gate(tab, "Call 079.555.0123", "اتصلوا ٠٧٩.٥٥٥.٠١٢٣")
  expect bold_words(tab) == ["079.555.0123", "٠٧٩.٥٥٥.٠١٢٣"]
  for line in drawn_in_arabic(tab) { expect line.starts_with("٠٧٩.٥٥٥.٠١٢٣") }

  steps.rewrite_gate(tab, "8.30 - 11.30", "٨.٣٠ - ١١.٣٠")
  tab.click("Text messages")
  expect tab.texts(css("#message-english small")) == ["268 characters, 2 SMS parts"]
  expect steps.flags(tab, steps.gate) == []
}

test "a word after a shared number and a slash isn't held with it" {
  tab = open_tab("/")
  steps.rewrite_gate(tab, `{helpline}/WhatsApp`, `{الهاتف}/واتساب`)
  expect in_arabic_message(tab) == "«+962 6 555 0123»/واتساب"
  expect left_to_right(tab, steps.gate) == "/واتساب +962 6 555 0123"
  expect bold_arabic(tab) == "+962 6 555 0123"
}

test "a dash between spaces ends a whole phone number" {
  tab = open_tab("/")
  numerals = each(Numerals.western, Numerals.eastern)
  (phone, hours) = (numerals.write("079 555 0123"), numerals.write("24"))
  for dash in ["—", "-"] {
    tab.type(steps.arabic_gate, "اتصل {phone} {dash} {hours} ساعة")
    expect in_arabic_message(tab) == "اتصل «{phone}» {dash} {hours} ساعة"

    // It's about as wide as its column, so it may take two lines.
    count = tab.count(css("#poster [data-line='7'] .arabic text"))
    lines = List.filled_by(count, at => left_to_right(tab, steps.gate, from_last: at))
    expect lines.join(" ").words().list().join(" ") == "ساعة {hours} {dash} {phone} اتصل"
    expect bold_arabic(tab) == phone
  }
}

test "a spaced dash doesn't cut a number that comes after another's ending" {
  tab = open_tab("/")
  tab.type(steps.arabic_gate, "اتصل 06-5550123/0757 - (03)-8535 - 396")
  expect in_arabic_message(tab) == "اتصل «06-5550123/0757» - «(03)-8535 - 396»"
  expect left_to_right(tab, steps.gate).starts_with("(03)-8535 - 396")
}

test "whole numbers between spaced dashes run from the right, unless they look dialed" {
  set_time_limit(120s)
  tab = open_tab("/")
  numerals = each(Numerals.western, Numerals.eastern)
  typed = numerals.write("القطاع 412 - 150 أسرة")
  tab.type(steps.arabic_gate, typed)
  expect in_arabic_message(tab) == typed
  expect left_to_right(tab, steps.gate) == numerals.write("أسرة 150 - 412 القطاع")
  expect bold_words(tab) == [] and phone_notes(tab) == []

  for number in ["079 - 555 - 0123", "06 - 555 0123", "555 - 1234"].map(it => numerals.write(it)) {
    tab.type(steps.arabic_gate, "اتصل {number}")
    expect in_arabic_message(tab) == "اتصل «{number}»"
    expect left_to_right(tab, steps.gate) == "{number} اتصل"
  }
}

test "in English, numbers between spaced dashes run from the left, even after an Arabic name" {
  tab = open_tab("/")
  for (first, second) in [("٤١٢", "١٥٠"), ("412", "150")] {
    tab.type(steps.english_gate, "Zaatari (الزعتري) {first} - {second} families")
    words = css("#poster [data-line='7'] .english tspan")
    shown = tab.texts(words).map(word => without_controls(word))
    [left, right] = [first, second].filter_map(
      it => tab.bounding_boxes(words).get(try shown.find(it))
    ) else panic("two")
    expect left.y == right.y and left.x < right.x and bold_words(tab) == []
  }

  tab.click("Text messages")
  expect tab.has_text(css("#message-english p"), "Zaatari (الزعتري) \u{200e}412 - 150 families")
  expect tab.has_text(css("#line-7 .as-read"), "\u{200e}412 - 150")
}

test "a long list with spaced dashes is broken between lines, in the usual type" {
  set_time_limit(120s)
  tab = open_tab("/")
  numerals = each(Numerals.western, Numerals.eastern)
  list = List.filled_by(40, at => "{101 + at}").join(" - ")
  for (field, text) in [
    (steps.english_gate, "Tokens {list}"),
    (steps.arabic_gate, numerals.write("الأرقام {list}")),
  ] {
    tab.type(field, "")
    tab.paste(field, text)
  }

  expect bold_words(tab) == [] and not tab.has_text(css(".output"), "too long")
  usual = tab.attribute(css("#poster [data-line='8'] .english text:first-of-type"), "font-size")
  for language in Language.all {
    lines = "#poster [data-line='7'] .{language.name} text"
    expect tab.count(css(lines)) > 3
    expect tab.count(css("{lines}[font-size='{usual else ""}']")) == tab.count(css(lines))
  }

  [_, first, _, second, ..] =
    tab.bounding_boxes(css("#poster [data-line='7'] .arabic tspan")) else panic("it has many words")
  expect first.y == second.y and first.x > second.x
  expect in_arabic_message(tab) == numerals.write("الأرقام {list}")
}

test "a phone number, a hotline and a possible range are each held, bold and noted in their way" {
  set_time_limit(120s)
  tab = steps.open_january()
  steps.rewrite_gate(
    tab,
    "Call 079 555 0123 or 94 444, tokens 751-1000",
    "اتصلوا ٠٧٩ ٥٥٥ ٠١٢٣ أو ٩٤ ٤٤٤، الأرقام ٧٥١-١٠٠٠",
  )
  expect with_holds_shown(sent_gate(tab, :arabic))
    == "اتصلوا «٠٧٩ ٥٥٥ ٠١٢٣» أو «٩٤ ٤٤٤»، الأرقام «٧٥١-١٠٠٠»"
  expect bold_words(tab) == ["079", "555", "0123", "٠٧٩", "٥٥٥", "٠١٢٣"]
  expect steps.flags(tab, steps.gate).size == 3
  expect phone_notes(tab)
    == ["٠٧٩ ٥٥٥ ٠١٢٣.", "٩٤ ٤٤٤.", "٧٥١-١٠٠٠. If it’s a range, write it with إلى."]
}

test "alone on an English line, a range of dates gets no mark, and a hotline does" {
  set_time_limit(120s)
  tab = steps.open_january()
  steps.rewrite_gate(tab, "12-1-2027 - 14-1-2027", "١٢-١-٢٠٢٧ - ١٤-١-٢٠٢٧")
  expect steps.flags(tab, steps.gate) == [] and bold_words(tab) == []
  tab.click("Text messages")
  english = steps.full_message(tab, :english)
  expect english == without_controls(english)
  expect steps.english_cost(tab) == "280 characters, 2 SMS parts"

  steps.rewrite_gate(tab, "94 444", "٩٤ ٤٤٤")
  expect sent_gate(tab, :english) == "\u{200e}94 444"
  expect steps.english_cost(tab).starts_with("266 characters, 4 SMS parts. ")
  expect steps.english_cost(tab).ends_with("A word on that line would make the message cheaper.")
}

test "a case number after an Arabic name has one mark before it, in both messages" {
  set_time_limit(120s)
  tab = steps.open_january()
  steps.rewrite_gate(tab, "Zaatari (الزعتري) 199-12C01234", "الزعتري 199-12C01234")
  for (language, line) in [
    (Language.english, "\u{200e}Zaatari (الزعتري) \u{200e}199-12C01234"),
    (Language.arabic, "الزعتري \u{200e}199-12C01234"),
  ] {
    expect sent_gate(tab, language) == line and as_drawn(line, language).contains("199-12C01234")
  }
}
