import sim { one_of }
import ./digits { Numerals }
import ./direction { without_controls }
import ./helpers {
  example, example_saying, gate, random_digits, with_holds_shown, with_random_digits,
}

// Every character is half as wide as the type is high.
fn typewriter(word: Word) -> Int { word.text.char_count() * 50 }

fn broken(text: Str, characters: Int) -> List<Line> {
  setting = Setting { language: :english, size: 20, is_bold: false, room: characters * 10 }
  break_lines(wording.fill(text, :english, example().facts, :eastern), setting, typewriter)
}

fn read_back(set: [Line]) -> List<Text> {
  set.map(line => line.words.map(word => word.text).join(""))
}

test "lines are filled, and end where the writer ended them" {
  expect read_back(broken("one two three four\nfive", 10))
    == ["one two ", "three ", "four ", "five"]
  expect broken("", 10) == []
}

test "facts and phone numbers aren't split, or parted from their punctuation" {
  expect read_back(broken(`Call 079 555 0123, or come at {opens}.`, 16))
    == ["Call ", "079 555 0123, ", "or come at ", "9:00 am."]
}

test "a phone number that has a slash or a spaced plus isn't split" {
  phone = each("06/400 8000", "06 / 400 8000/1", "+ 962 79 555 0123")
  expect read_back(broken("Call {phone} now", 8)) == ["Call ", "{phone} ", "now"]
}

fn is_whole_962(first: Str, rest: Str) -> Bool {
  digits = (first.strip_prefix("962") else return false) + rest
  national = digits.strip_prefix("0") else digits
  national.size == if national.starts_with("7") { 9 } else { 8 }
}

test "two whole numbers and a dash are set by one rule, at any length" (numerals: Numerals) {
  for _ in 0..40 {
    (first, second) = (random_digits(1 + Sim.below(7)), random_digits(1 + Sim.below(7)))
    is_rising = (first.to_int() else panic("digits")) < (second.to_int() else panic("digits"))
    is_range = is_rising and not first.starts_with("0") and not is_whole_962(first, second)
    could_be_local = first.size == 3 and second.size == 4
    dash = one_of(["-", "–", " - "])
    is_list = dash == " - "
      and not (first.starts_with("0")
        or second.starts_with("0")
        or is_whole_962(first, second)
        or could_be_local)
    is_phone = not is_range and not is_list and first.size + second.size >= 6
    is_held = is_phone or could_be_local

    text = numerals.write("الأرقام {first}{dash}{second}{one_of(["", "."])}")
    setting = Setting { language: :arabic, size: 20, is_bold: false, room: 1000 }
    words = break_lines(wording.fill(text, :arabic, [], numerals), setting, typewriter)[0].words
    expect (text, words.any(word => word.is_bold)) == (text, is_phone)
    expect (text, words.any(word => word.text.contains("\u{202d}"))) == (text, is_held)
  }
}

// An Arabic line as it's set, with « and » around whatever is held left to right, and its bold
// part.
fn set_in_arabic(text: Str) -> (Text, Text) {
  setting = Setting { language: :arabic, size: 20, is_bold: false, room: 10_000 }
  words = break_lines(wording.fill(text, :arabic, [], :western), setting, typewriter)[0].words
  whole = words.map(word => word.text).join("")
  bold = words.filter(word => word.is_bold).map(word => word.text).join("")
  (with_holds_shown(whole), without_controls(bold))
}

// The digits of a Jordanian number after its prefix.
fn random_national() -> Text {
  one_of(["2", "3", "5", "6", "77", "78", "79"]) + with_random_digits("nxxxxxx")
}

// Cuts digits into groups of any size, with one of `gaps` between each two.
fn grouped(digits: Str, gaps: [Str]) -> Text {
  var text = ""
  for at, digit in digits.char_list() {
    if at > 0 and Sim.below(3) == 0 { text.add(one_of(gaps)) }
    text.push_char(digit)
  }

  text
}

test "a whole number that begins with 962 is a phone number, however it's cut" (
  numerals: Numerals,
) {
  gaps = ["-", "–", " ", " - "]
  for _ in 0..20 {
    rest = grouped(one_of(["", "0"]) + random_national(), gaps)
    phone = numerals.write("962{one_of(["", "-", "–", " ", " - "])}{rest}")
    expect set_in_arabic("اتصل {phone}.") == ("اتصل «{phone}».", phone)
  }
}

test "a short start with a plus goes on across a spaced slash, if it then has eight digits" (
  numerals: Numerals,
) {
  for _ in 0..20 {
    start =
      one_of(["+963 11", "+963-1", "+49", "(+963) 11", "+963 (11)", "(+20)", "+49/30", "+4 / 9"])
    count = start.bytes.count(byte => byte.is_digit())
    slash = one_of([" / ", "/ ", " /"])
    rest = grouped("5" + random_digits(7 - count + Sim.below(5)), [" ", "-"])
    phone = numerals.write(start + slash + rest)
    expect set_in_arabic("اتصل {phone}.") == ("اتصل «{phone}».", phone)

    other = one_of(["5".repeat(7 - count), "15/3/2027", "10:30", "100,000", "ساعة"])
    apart = numerals.write("اتصل {start}{slash}{other}")
    expect set_in_arabic(apart) == (apart, "")
  }
}

test "two short groups are held just when the second has three digits" (numerals: Numerals) {
  for first in 1..=4 {
    for second in 1..=5 - first {
      number =
        numerals.write(random_digits(first) + one_of([" ", "\u{a0}"]) + random_digits(second))
      (before, after) = one_of([("", ""), ("اتصل ", "."), ("هاتف/", " / 24"), ("(", ") 9:30")])
      shown = if second == 3 { "«{number}»" } else { number }
      expect set_in_arabic(before + number + after) == (before + shown + after, "")
    }
  }
}

fn random_spaced_dash() -> Text {
  one_of([" ", "\u{a0}", "  "]) + one_of(["-", "–", "—", "\u{2212}", "\u{640}"]) + " "
}

test "a dash between spaces ends any whole Jordanian number" (numerals: Numerals) {
  for _ in 0..20 {
    prefix = one_of(["0", "+962 ", "+962 - ", "00962-", "962 ", "(+962) ", "+962 (0)"])
    number = one_of([
      prefix + grouped(random_national(), [" ", "-"]),
      prefix + grouped(random_national().replace("0", "4").replace("96", "95"), [" ", " - "]),
      one_of(["06/400 8000", "06 555 (0123)", "079.555.0123", "0800 - 22222", "079 - 555 - 0123"]),
      "06-5550123" + one_of(["/4", "/24", "/4/5", "/0124", "/0012"]),
    ])
    phone = numerals.write(number)
    (before, closing) = one_of([("اتصل ", ""), ("10:00 - ", ""), ("المكتب (", ")")])
    after =
      closing + random_spaced_dash() + numerals.write(one_of(["24 ساعة", "7", "9 - 11", "24/7"]))

    // Brackets inside brackets may leave the sentence's first one with the number.
    (shown, bold) = set_in_arabic(before + phone + after)
    if closing == ")" and number.has('(') {
      expect shown.ends_with("{phone}»{after}")
        and shown.replace("«", "").starts_with(before + phone)
    } else {
      expect (shown, bold) == ("{before}«{phone}»{after}", phone)
    }
  }
}

test "whole numbers with just spaced dashes between them are separate" (numerals: Numerals) {
  for _ in 0..20 {
    numbers =
      List.filled_by(2 + Sim.below(5), _ => "{1 + Sim.below(8)}" + random_digits(Sim.below(6)))
    list = numerals.write(numbers.join(random_spaced_dash()))
    is_local_number = numbers.map(number => number.size) == [3, 4]
    shown = if is_local_number { "«{list}»" } else { list }
    expect set_in_arabic("الأرقام {list}.") == ("الأرقام {shown}.", "")
  }
}

test "a word that's too wide gets smaller type" {
  expect broken("see " + "w".repeat(20), 10).map(line => line.size) == [20, 10]
}

test "breaking loses no text, and no line is wider than its room" (sizes: List<u8>, room: u8) {
  text = sizes.map(size => "a".repeat(size % 30 + 1)).join(" ")
  set = broken(text, room)
  expect read_back(set).join("") == text
  expect set.all(line => line.words.sum(typewriter) * line.size <= Int(room) * 1000)
}

test "type shrinks to fit the sheet, and after that the sheet grows" {
  posters = [1, 70, 900].map(
    count => lay_out(Edition(example_saying("gate ".repeat(count), "باب"), []), typewriter)
  )
  expect posters[0].rows[0].row.size > posters[1].rows[0].row.size
  expect posters.map(it => it.height == sheet_height) == [true, true, false]
  for sheet in posters {
    expect sheet.rows.all(placed => placed.top + placed.row.height() < sheet.height)
  }
}

test "a draft marks just the rows that are unfinished" {
  var notice = example()
  notice.apply(:write(gate, :arabic, "البوابة ٤"))
  sheet = lay_out(Edition(notice, []), typewriter)
  expect sheet.is_draft
  expect sheet.rows.filter(it => it.row.is_unfinished).map(it => it.row.id) == [gate]
}
