// The corrections that the page gives, from posting to Copy.
import clock { FakeClock }
import test_tabs { BrowserTab, css }
import ../steps {
  arabic_gate, correction, english_gate, january_8, labelled, move_up, open_posted, post,
}
import ../rules/language { Language }

with test_tabs
with Clock = FakeClock { ms: january_8 }

const held_helpline = "\u{200f}\u{202d}+962 6 555 0123\u{202c}\u{200f}"

// The first line of each paragraph after the opening.
fn titles(tab: BrowserTab, language: Language = :english) -> List<Text> {
  correction(tab, language)[1..].map(paragraph => "{paragraph.cut('\n').0}")
}

fn has_no_correction(tab: BrowserTab) -> Bool {
  tab.click("Correction")
  tab.is_visible("There’s no correction to send.") and tab.count(css(".message")) == 0
}

test "a new gate's correction is a draft until it's posted, and then takes one part" {
  set_time_limit(120s)
  tab = open_posted()
  expect has_no_correction(tab)
  tab.type(english_gate, "Mafraq community centre, gate 6")
  tab.type(arabic_gate, "المركز المجتمعي في المفرق، البوابة ٦")
  tab.click("Confirm: Address line 1")
  expect tab.has_text(css("#message-english"), "Update, version 2")
  expect tab.is_disabled("Copy: English") and tab.is_disabled("Copy: Arabic")
  expect tab.count("Open in Messages") == 0 and tab.count(css(".bubble"), showing: "DRAFT") == 2

  post(tab, 2)
  expect tab.texts(css("#message-english small")) == ["113 characters, 1 SMS part"]
  expect correction(tab, :english) == [
    "Update, version 2: Winter kit distribution",
    "Where:\nMafraq community centre, gate 6\nFor help, call +962 6 555 0123",
  ]
  expect correction(tab, :arabic) == [
    "تحديث، النسخة ٢: توزيع مستلزمات الشتاء",
    "المكان:\nالمركز المجتمعي في المفرق، البوابة ٦\nللمساعدة اتصلوا على {held_helpline}",
  ]

  expect steps.full_message(tab, :english).starts_with("Winter kit distribution\nFree of charge")
}

test "a time goes with its day, and one that's put back corrects only the version between" {
  set_time_limit(120s)
  tab = open_posted()
  tab.type("Value of opens", "10:00")
  post(tab, 2)
  expect correction(tab, :english)[1..]
    == ["When:\nTuesday 12 January 2027\nFrom 10:00 am to 2:30 pm"]
  expect labelled(tab) == [5]

  tab.click("Undo")
  post(tab, 3)
  expect correction(tab, :english) == [
    "Update, version 3: Winter kit distribution",
    "When:\nTuesday 12 January 2027\nFrom 9:00 am to 2:30 pm",
  ]
  tab.type("Changes since", "Version 1")
  expect labelled(tab) == [] and tab.is_visible("Nothing differs from version 1.")
  expect has_no_correction(tab)
}

fn replace_last_line(tab: BrowserTab, english: Str, arabic: Str) {
  tab.click("Remove Checklist line 2")
  tab.click("Add a line: Checklist")
  tab.type("Checklist line 2 in English", english)
  tab.type("Checklist line 2 in Arabic", arabic)
  tab.click("Confirm: Checklist line 2")
}

test "a line that another has replaced no longer applies" {
  tab = open_posted()
  replace_last_line(tab, "Your ration card", "البطاقة التموينية")
  post(tab, 2)
  expect correction(tab, :english)[1..] == [
    "What to bring:\n- Your registration certificate\n- Your ration card",
    "No longer applies:\nID for everyone over 18",
  ]
  expect correction(tab, :arabic)[1..] == [
    "ما يجب إحضاره:\n- شهادة التسجيل\n- البطاقة التموينية",
    "لم يعد ساريًا:\nإثبات شخصية لكل من تجاوز ١٨ عامًا",
  ]
  expect labelled(tab) == [12]
}

test "nothing has changed if the new line has the removed one's words" {
  tab = open_posted()
  replace_last_line(tab, "ID for everyone over 18", "إثبات شخصية لكل من تجاوز ١٨ عامًا")
  expect steps.can_export(tab) and tab.is_disabled("Post version 2") and has_no_correction(tab)
}

test "a removed block is given as it read, with its old phone number" {
  tab = open_posted()
  tab.type("Value of helpline", "079 555 0199")
  tab.click("Remove Address")
  post(tab, 2)
  expect correction(tab, :english)[1..] == [
    "No longer applies:\nWhere\nMafraq community centre, gate 4\nFor help, call +962 6 555 0123",
  ]
  expect correction(tab, :arabic)[1..] == [
    "لم يعد ساريًا:\nالمكان\nالمركز المجتمعي في المفرق، البوابة ٤\nللمساعدة اتصلوا على {held_helpline}",
  ]
}

test "one language's edit, a moved line and a moved block are each corrected in both" {
  set_time_limit(120s)
  tab = open_posted()
  tab.type("Checklist line 1 in Arabic", "وثيقة التسجيل")
  tab.click("Confirm: Checklist line 1")
  post(tab, 2)
  expect titles(tab) == ["What to bring:"] and titles(tab, language: :arabic) == ["ما يجب إحضاره:"]

  move_up(tab, "Schedule line 2")
  post(tab, 3)
  expect correction(tab, :english)[1..]
    == ["When:\nFrom 9:00 am to 2:30 pm\nTuesday 12 January 2027"]
  expect labelled(tab) == [3]
  tab.type("Changes since", "Version 1")
  expect titles(tab) == ["When:", "What to bring:"]

  move_up(tab, "Checklist")
  post(tab, 4)
  expect titles(tab) == ["Winter kit distribution", "When:", "What to bring:", "Where:"]
}

fn move_gate_to_6(tab: BrowserTab) {
  steps.rewrite_gate(tab, "Mafraq community centre, gate 6", "المركز المجتمعي في المفرق، البوابة ٦")
  post(tab, 2)
}

fn poster_only_notes(tab: BrowserTab) -> List<Text> {
  tab.click("Correction")
  tab.texts(css(".poster-only-note"))
}

test "a poster-only line stays out of a correction, and on the poster and in the versions" {
  set_time_limit(120s)
  tab = steps.open_january()
  steps.flip(tab, ["Address line 2"])
  post(tab, 1)
  move_gate_to_6(tab)
  expect correction(tab, :english)
    == ["Update, version 2: Winter kit distribution", "Where:\nMafraq community centre, gate 6"]
  expect correction(tab, :arabic)[1..] == ["المكان:\nالمركز المجتمعي في المفرق، البوابة ٦"]
  expect steps.on_poster(tab, 8, :english) == "For help, call +962 6 555 0123"
  expect poster_only_notes(tab) == []

  tab.click("Versions")
  for number in [1, 2] { tab.click(css("summary", showing: "Version {number}")) }
  expect tab.count(css(".versions p"), showing: "For help, call +962 6 555 0123") == 2
  expect not tab.has_text(css(".versions"), "Poster only")
}

test "a poster-only line that has changed is corrected all the same, and the page says so" {
  set_time_limit(120s)
  tab = open_posted()
  steps.flip(tab, ["Address line 1", "Address line 2"])
  move_gate_to_6(tab)
  expect correction(tab, :english)[1..]
    == ["Where:\nMafraq community centre, gate 6\nFor help, call +962 6 555 0123"]
  expect correction(tab, :arabic)[1..]
    == ["المكان:\nالمركز المجتمعي في المفرق، البوابة ٦\nللمساعدة اتصلوا على {held_helpline}"]
  expect poster_only_notes(tab)
    == ["2 poster-only lines are sent here, so that no change is left out."]
  tab.click("Text messages")
  expect tab.has_text(css("#message-english"), "When:")
  expect not tab.has_text(css("#message-english"), "Where:")

  steps.flip(tab, ["Address line 2"])
  expect poster_only_notes(tab)
    == ["1 poster-only line is sent here, so that no change is left out."]
}

test "a new helpline is corrected though its line is poster only" {
  set_time_limit(120s)
  tab = steps.open_january()
  steps.flip(tab, ["Address line 2"])
  post(tab, 1)
  tab.type("Value of helpline", "079 555 0199")
  post(tab, 2)
  expect poster_only_notes(tab)
    == ["1 poster-only line is sent here, so that no change is left out."]
  expect correction(tab, :english) == [
    "Update, version 2: Winter kit distribution",
    "Where:\nMafraq community centre, gate 4\nFor help, call 079 555 0199",
  ]
}

// Writes these as a block's lines from number `first` on, adding any that it lacks.
fn write_lines(tab: BrowserTab, block: Str, lines: [(Str, Str)], first: Int = 1) {
  for at, (english, arabic) in lines {
    line = "{block} line {first + at}"
    if tab.count("{line} in English") == 0 { tab.click("Add a line: {block}") }
    tab.paste("{line} in English", english)
    tab.paste("{line} in Arabic", arabic)
    tab.click("Confirm: {line}")
  }
}

fn add_schedule(tab: BrowserTab, name: Str, lines: [(Str, Str)]) {
  tab.click("Add a block: Schedule")
  write_lines(tab, name, lines)
}

const wednesday = ("Wednesday 13 January", "الأربعاء ١٣ كانون الثاني")
const afternoon = ("From 3 to 5 pm", "من ٣ إلى ٥ مساءً")
const womens_session = [(`{date}`, `{التاريخ}`), afternoon, ("Women only", "للنساء فقط")]

test "a cancelled session is named in full, after those that share a line with it" {
  set_time_limit(120s)
  count = each(3, 2)
  tab = steps.open_january()
  add_schedule(tab, "Schedule 2", [wednesday, afternoon])
  add_schedule(tab, "Schedule 3", womens_session[..count])
  post(tab, 1)
  tab.click("Remove Schedule 3")
  post(tab, 2)
  expect correction(tab, :english) == [
    "Update, version 2: Winter kit distribution",
    "When:\nTuesday 12 January 2027\nFrom 9:00 am to 2:30 pm",
    "When:\nWednesday 13 January\nFrom 3 to 5 pm",
    "No longer applies:\nWhen\n"
      + ["Tuesday 12 January 2027", "From 3 to 5 pm", "Women only"][..count].join("\n"),
  ]
  expect correction(tab, :arabic)[1..] == [
    "الموعد:\nالثلاثاء ١٢ كانون الثاني ٢٠٢٧\nمن ٩:٠٠ صباحًا إلى ٢:٣٠ ظهرًا",
    "الموعد:\nالأربعاء ١٣ كانون الثاني\nمن ٣ إلى ٥ مساءً",
    "لم يعد ساريًا:\nالموعد\n"
      + ["الثلاثاء ١٢ كانون الثاني ٢٠٢٧", "من ٣ إلى ٥ مساءً", "للنساء فقط"][..count].join("\n"),
  ]
}

test "a cancelled session has its old hours in the present numerals, and its words as typed" {
  set_time_limit(120s)
  tab = steps.open_january()
  hours = (`From {opens} to {closes}`, `من {البداية} إلى {النهاية}`)
  add_schedule(tab, "Schedule 2", [wednesday, hours])
  post(tab, 1)
  tab.click("Remove Schedule 2")
  tab.type("Value of opens", "10:00")
  tab.click("123")
  post(tab, 2)
  expect labelled(tab) == [5]
  expect correction(tab, :english) == [
    "Update, version 2: Winter kit distribution",
    "When:\nTuesday 12 January 2027\nFrom 10:00 am to 2:30 pm",
    "No longer applies:\nWhen\nWednesday 13 January\nFrom 9:00 am to 2:30 pm",
  ]
  expect correction(tab, :arabic).last()
    == "لم يعد ساريًا:\nالموعد\nالأربعاء ١٣ كانون الثاني\nمن 9:00 صباحًا إلى 2:30 ظهرًا"
}

test "a cancelled session that Ctrl+Z brings back is new, except against the version that had it" {
  set_time_limit(120s)
  tab = steps.open_january()
  add_schedule(tab, "Schedule 2", [wednesday])
  post(tab, 1)
  tab.click("Remove Schedule 2")
  post(tab, 2)
  tab.click("Checklist line 1 in English")
  tab.press("ctrl+z")
  expect tab.value("Schedule 2 line 1 in English") == wednesday.0
  expect steps.status(tab)[0] == "Post it again to export"

  post(tab, 3)
  expect labelled(tab) == [12, 13]
  expect correction(tab, :english)
    == ["Update, version 3: Winter kit distribution", "When:\nWednesday 13 January"]
  tab.type("Changes since", "Version 1")
  expect tab.is_visible("Nothing differs from version 1.")
}

test "a session whose lines have all gone into one other block isn't cancelled" {
  set_time_limit(120s)
  tab = steps.open_january()
  add_schedule(tab, "Schedule 2", womens_session)
  post(tab, 1)
  write_lines(tab, "Schedule", womens_session[1..], first: 3)
  tab.click("Remove Schedule 2")
  post(tab, 2)
  expect correction(tab, :english)[1..]
    == ["When:\nTuesday 12 January 2027\nFrom 9:00 am to 2:30 pm\nFrom 3 to 5 pm\nWomen only"]
  expect titles(tab, language: :arabic) == ["الموعد:"]
}

test "a poster-only session's new hours are sent with their day" {
  set_time_limit(120s)
  tab = steps.open_january()
  add_schedule(tab, "Schedule 2", [
    ("Late collection: Thursday 14 January", "الاستلام المتأخر: الخميس ١٤ كانون الثاني"),
    ("From 10:00 am to 12:00 pm", "من ١٠:٠٠ صباحًا إلى ١٢:٠٠ ظهرًا"),
  ])
  steps.flip(tab, ["Schedule 2 line 1", "Schedule 2 line 2"])
  post(tab, 1)
  tab.type("Schedule 2 line 2 in English", "From 3:00 pm to 5:00 pm")
  tab.type("Schedule 2 line 2 in Arabic", "من ٣:٠٠ مساءً إلى ٥:٠٠ مساءً")
  tab.click("Confirm: Schedule 2 line 2")
  post(tab, 2)
  expect correction(tab, :english) == [
    "Update, version 2: Winter kit distribution",
    "When:\nLate collection: Thursday 14 January\nFrom 3:00 pm to 5:00 pm",
  ]
  expect correction(tab, :arabic)[1..]
    == ["الموعد:\nالاستلام المتأخر: الخميس ١٤ كانون الثاني\nمن ٣:٠٠ مساءً إلى ٥:٠٠ مساءً"]
  expect poster_only_notes(tab)
    == ["2 poster-only lines are sent here, so that no change is left out."]
  tab.click("Text messages")
  expect tab.count(css(".message"), showing: "3:00") + tab.count(css(".message"), showing: "٣:٠٠")
    == 0
}

test "a poster-only checklist that's moved or renamed is sent with its lines" {
  set_time_limit(120s)
  tab = steps.open_january()
  steps.flip(tab, ["Checklist line 1", "Checklist line 2", "Address line 2"])
  post(tab, 1)
  move_up(tab, "Checklist")
  post(tab, 2)
  papers = "\n- Your registration certificate\n- ID for everyone over 18"
  in_arabic = "\n- شهادة التسجيل\n- إثبات شخصية لكل من تجاوز ١٨ عامًا"
  expect correction(tab, :english)[3..]
    == ["What to bring:{papers}", "Where:\nMafraq community centre, gate 4"]
  expect correction(tab, :arabic)[3..]
    == ["ما يجب إحضاره:{in_arabic}", "المكان:\nالمركز المجتمعي في المفرق، البوابة ٤"]

  tab.type("Checklist title in English", "Bring these")
  tab.type("Checklist title in Arabic", "أحضروا معكم")
  tab.click("Confirm: Checklist title")
  post(tab, 3)
  expect correction(tab, :english)
    == ["Update, version 3: Winter kit distribution", "Bring these:{papers}"]
  expect correction(tab, :arabic)[1..] == ["أحضروا معكم:{in_arabic}"]
}
