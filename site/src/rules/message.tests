import sim { one_of }
import time
import unicode
import ./helpers { example, example_saying, gate, random_digits }
import ./language { texts }
import ./notice { BlockKind }
import ./versions { Version }

test "the English message has every block, and no invisible marks" {
  expect compose(example(), :english) == """
    Winter kit distribution
    Free of charge: 5 blankets and a heater for each registered family

    When:
    Tuesday 9 March 2027
    From 9:00 am to 2:30 pm

    Where:
    Mafraq community centre, gate 2
    For help, call +962 6 555 0123

    What to bring:
    - Your registration certificate
    - ID for everyone over 18
    """
}

test "the Arabic message has the same facts, with its phone number held left to right" {
  expect compose(example(), :arabic).lines() == [
    "توزيع مستلزمات الشتاء",
    "مجانًا: ٥ بطانيات ومدفأة لكل أسرة مسجلة",
    "",
    "الموعد:",
    "الثلاثاء ٩ آذار ٢٠٢٧",
    "من ٩:٠٠ صباحًا إلى ٢:٣٠ ظهرًا",
    "",
    "المكان:",
    "المركز المجتمعي في المفرق، البوابة ٢",
    "للمساعدة اتصلوا على " + "\u{200f}\u{202d}+962 6 555 0123\u{202c}\u{200f}",
    "",
    "ما يجب إحضاره:",
    "- شهادة التسجيل",
    "- إثبات شخصية لكل من تجاوز ١٨ عامًا",
  ]
}

test "an Arabic line that begins in Latin letters still runs from the right" {
  expect compose(example_saying("UNHCR office", "UNHCR مكتب"), :arabic).contains("\n\u{200f}UNHCR")
}

test "an Arabic line that has no letters runs from the right" {
  dates = "1/3/2027 - 15/3/2027"
  expect compose(example_saying(dates, dates), :arabic).contains("\n\u{200f}{dates}\n")
}

// Unicode's rule, by which the first letter or mark decides.
fn runs_from_the_right(line: Str) -> Bool {
  line.char_list().first_where(char => unicode.is_letter(char) or char is '\u{200e}' | '\u{200f}')
    is some('\u{200f}' | '\u{600}'..='\u{6ff}')
}

test "every line of the Arabic message runs from the right" (picks: List<u8>) {
  pieces = ["باب", "UN", "É", "12", "١٢", " - ", "\n", "؟", "079 555 0100", `{opens}`, `{helpline}`]
  text = picks.map(pick => pieces[pick % pieces.size]).join("")
  for line in compose(example_saying(text, text), :arabic).lines() {
    expect line.is_empty() or runs_from_the_right(line)
  }
}

test "an English line is marked just when it has a phone number and no letter" {
  phones = [`{helpline}`, "079 555 0100", "(06) 555-0123/4", "*123*4#", "94 444"]
  figures = [
    "1-250",
    "9110",
    "9:30",
    "4/3/2027",
    "04-03-2027",
    "8.30 - 11.30",
    "1-2-2127 - 3.2.2127",
  ]
  for _ in 0..20 {
    var typed = List<Text>(), are_marked = List<Bool>()
    for _ in 0..=Sim.below(3) {
      (has_phone, word) = (Sim.below(2) == 0, one_of(["", "", "Call ", "É ", `{opens} `]))
      number = if has_phone { one_of(phones) } else { one_of(figures) }
      typed.push(word + number + one_of(["", "!", ", 24"]))
      are_marked.push(has_phone and word.is_empty())
    }

    // A title may gain a colon, and a checklist's line gains a dash.
    var notice = example()
    notice.apply(:enter_fact("helpline", one_of(["+962 6 555 0123", "911", "79-5550123"])))
    notice.apply(:write(one_of([1, 6, 7, 10]), :english, typed.join(one_of(["\n", "\n\n"]))))
    marked = compose(notice, :english).lines().filter(line => line.contains("\u{200e}"))
    expect (typed, marked.size) == (typed, are_marked.count(it => it))
    for line in marked {
      expect line.starts_with("\u{200e}") and not line.char_list().any(unicode.is_letter)
    }
  }
}

// A web address, an email address or a reference, with a number or two in it.
fn random_latin_word() -> Text {
  if Sim.below(4) == 3 {
    return random_digits(10) + one_of(["AB", "@mail.jo", "-C", ".pdf"])
  }

  var word: Text =
    one_of(["https://wa.me/", "unhcr.org/jo/", "JOR-", "199-16C", "help", "a.jo?id="])
  for _ in 0..=Sim.below(2) {
    word.add(one_of(["0", "+962", "2027-", "00962", "06-"]) + random_digits(2 + Sim.below(8)))
    word.add(one_of(["", "/", "@mail.jo", ".pdf", "&to="]))
  }

  word
}

test "an address or a reference reaches both messages with nothing put inside it" {
  for _ in 0..20 {
    word = random_latin_word()
    notice = example_saying("See سلمى at {word} now", "راجعوا {word} الآن")
    mark = if word.starts_with("199-16C") or word.ends_with("-C") { "\u{200e}" } else { "" }
    for language in Language.all { expect compose(notice, language).contains(" {mark}{word} ") }
  }
}

test "an address that ends in a shared phone number has nothing put inside it" (
  language: Language,
) {
  var notice = example_saying(`سلمى wa.me/{helpline}`, `سلمى wa.me/{helpline}`)
  notice.apply(:enter_fact("helpline", "962795550123"))
  expect compose(notice, language).contains(" wa.me/962795550123\n")
}

test "parts are counted at the limits of both encodings" {
  expect [0, 160, 161, 306, 307].map(size => cost("a".repeat(size)).parts) == [0, 1, 2, 2, 3]
  expect [70, 71, 134, 135].map(size => cost("م".repeat(size)).parts) == [1, 2, 2, 3]
  expect [80, 81, 153].map(size => cost("€".repeat(size)).parts) == [1, 2, 3]
  expect cost("📦".repeat(36)).parts == 2
  expect cost("Don’t " + "a".repeat(65))
    == Cost { characters: 71, parts: 2, outside_gsm: :sign('’') }
}

fn corrected(was: Notice, now: Notice, language: Language) -> Text? {
  first = Version(was, time.date(Clock.now()), time.time_of_day(Clock.now()), 1)
  text_of(Edition(now, [first]), :correction, language)
}

test "with no heading a correction's opening ends at its number, in the chosen numerals" {
  var now = example()
  expect corrected(example(), now, :english) is none
  for id in [1, 4] { now.apply(:remove(id)) }
  now.apply(:set_numerals(:western))
  expect corrected(example(), now, :english)?.starts_with("Update, version 2\n\nWhen:\n") == true
  expect corrected(example(), now, :arabic)?.lines() == [
    "تحديث، النسخة 2",
    "",
    "الموعد:",
    "من 9:00 صباحًا إلى 2:30 ظهرًا",
    "",
    "لم يعد ساريًا:",
    "توزيع مستلزمات الشتاء",
    "مجانًا: ٥ بطانيات ومدفأة لكل أسرة مسجلة",
    "الثلاثاء 9 آذار 2027",
  ]
}

test "a removed line keeps its direction and its phone number's order, though its fact has gone" {
  was = example_saying("Old gate\n\{helpline}", "UNHCR\n\{الهاتف}")
  var now = copy was
  for id in [gate, 8] { now.apply(:remove(id)) }
  now.apply(:remove_fact("helpline"))
  expect (corrected(was, now, :english) else "").contains(
    ":\nOld gate\n\u{200e}+962 6 555 0123\nFor"
  )
  expect (corrected(was, now, :arabic) else "").contains(
    ":\n\u{200f}UNHCR\n\u{200f}\u{200f}\u{202d}+962 6 555 0123\u{202c}\u{200f}\n"
  )
}

// Each line is its id, after a word in its language.
fn numbered(id: Int, is_poster_only: Bool) -> Pair {
  var pair = Pair.ready_made(id, texts("Line {id}", "سطر {id}"))
  pair.is_poster_only = is_poster_only
  pair
}

fn ids_in(text: Str) -> List<Int> {
  text.replace(":", "").words().list().filter_map(word => word.to_int())
}

// A title's own switch, which only a file that's edited by hand could set, counts for nothing.
test "both messages have just the lines that are sent, and their titles, in order" (
  outline: List<(BlockKind, Bool, List<Bool>)>,
) {
  var notice = Notice { facts: [] }, expected = List<Int>(), left_out = 0
  for (kind, title_switch, switches) in outline {
    id = 1000 * notice.blocks.size
    lines = List.filled_by(switches.size, at => numbered(id + 1 + at, switches[at]))
    notice.blocks.push(Block { kind, title: numbered(id, title_switch), lines })
    if kind == :heading or switches.is_empty() or switches.has(false) { expected.push(id) }
    for at, is_on in switches {
      if is_on { left_out += 1 } else { expected.push(id + 1 + at) }
    }
  }

  expect count_poster_only(notice.blocks) == left_out
  for language in Language.all {
    text = text_of(Edition(notice, []), :full, language)
    expect (text is none) == expected.is_empty() and ids_in(text else "") == expected
    expect not (text else "").contains("\n\n\n") and (text else "").trim() == (text else "")
  }
}
