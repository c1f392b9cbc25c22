import sim { one_of }
import test_tabs { BrowserTab, css, role, wait }
import ../rules/helpers { random_digits }
import ../steps { arabic_gate, flags, gate, is_draft, on_poster, open_ready, rewrite_gate, status }

with test_tabs

fn remarks(tab: BrowserTab) -> List<Text> { tab.texts(css(".fact small")) }

fn name_fact(tab: BrowserTab, english: Str, arabic: Str) {
  tab.type("Name in English", english)
  tab.type("Name in Arabic", arabic)
  tab.click("Add")
}

test "a new value reaches both languages, and nothing goes stale" {
  tab = open_ready()
  tab.type("Value of date", "2027-04-15")
  tab.type("Value of closes", "16:45")
  tab.type("Value of helpline", "٠٧٩ ٥٥٥ ٠١٩٩")
  expect on_poster(tab, 4, :english) == "Thursday 15 April 2027"
  expect on_poster(tab, 4, :arabic) == "الخميس ١٥ نيسان ٢٠٢٧"
  expect on_poster(tab, 5, :english) == "From 9:00 am to 4:45 pm"
  expect on_poster(tab, 5, :arabic) == "من ٩:٠٠ صباحًا إلى ٤:٤٥ مساءً"
  expect on_poster(tab, 8, :english) == "For help, call 079 555 0199"
  expect on_poster(tab, 8, :arabic) == "للمساعدة اتصلوا على 079 555 0199"
  expect not is_draft(tab)
}

test "a helpline that's entered with underscores is sent with hyphens, and has no warning" {
  tab = steps.open_january()
  tab.type("Value of helpline", "٠٧٩_٥٥٥_٠١٢٣")
  expect steps.full_message(tab, :english).contains("call 079-555-0123\n")
  expect steps.full_message(tab, :arabic).contains("\u{202d}079-555-0123\u{202c}")
  expect remarks(tab)[3] == "In 1 line" and status(tab) == ["Ready to export"]
}

test "a half-typed phone number makes the notice a draft" {
  tab = open_ready()
  tab.type("Value of helpline", "07")
  expect remarks(tab)[3] == "This isn’t a phone number."
  expect flags(tab, 8) == [`{helpline} needs a value, under Shared facts.`] and is_draft(tab)
}

const miscounted = "This number has too few or too many digits."

test "a phone number with a wrong count of digits is warned of, and can still be printed" {
  tab = open_ready()
  for entry in ["079 55", "079 555 01234", "+962 6 555 012", "00962 79 555 012", "+963 11"] {
    tab.type("Value of helpline", entry)
    expect remarks(tab)[3] == miscounted
    expect status(tab) == ["Ready to export", `{helpline} has too few or too many digits.`]
    expect tab.is_enabled("Print or save as PDF") and not is_draft(tab)
  }
}

test "a whole phone number gets no warning, and nor does a short one such as 911" {
  tab = open_ready()
  for entry in [
    "079 555 0123", "06 555 0123", "+962 (0)6 555 0123", "00962 79 555 0123", "0800 22 222",
    "+963 11 555 0123", "117 117", "911",
  ] {
    tab.type("Value of helpline", entry)
    expect remarks(tab)[3] == "In 1 line" and status(tab) == ["Ready to export"]
  }
}

test "a miscounted phone number is warned of on its card alone, until a line mentions it" {
  tab = open_ready()
  tab.click("Add a fact")
  tab.type("Kind", "Phone number")
  name_fact(tab, "clinic", "العيادة")
  tab.type("Value of clinic", "079 55")
  expect remarks(tab)[4] == miscounted and status(tab) == ["Ready to export"]

  tab.type(arabic_gate, `{العيادة}`)
  expect status(tab)
    == ["1 line needs attention before export", `{clinic} has too few or too many digits.`]
}

test "a Jordanian number is warned of at every length but its own, however it begins" {
  set_time_limit(120s)
  tab = open_ready()
  prefix = each("0", "+962 0", "00962 ")
  for (area, needed) in [("7", 9), (one_of(["2", "3", "5", "6", "8"]), 8)] {
    var entry = prefix + area
    for count in 2..=10 {
      entry.add(random_digits(1))
      tab.type("Value of helpline", entry)
      expect (entry, status(tab).size > 1) == (entry, count != needed)
    }
  }
}

test "a phone number's field shows its first group on the left, in any numerals" {
  tab = open_ready()
  for number in ["0799 555 012", "٠٧٩٩ ٥٥٥ ٠١٢", "۰۷۹۹-۵۵۵-۰۱۲"] {
    tab.type("Value of helpline", number)

    // No test can measure a field's text, but the caret goes to the digit that's pressed on.
    tab.point_at("Value of helpline", 22.0, 16.0)
    tab.pointer_down()
    tab.pointer_up()
    tab.press("x")
    expect tab.value("Value of helpline").char_list().find('x') is some(1..=3)
  }
}

test "a date is pointed out once it has passed" {
  tab = open_ready()
  tab.type("Value of date", "2027-03-01")
  expect remarks(tab)[0] == "In 1 line"
  wait(16h)
  expect remarks(tab)[0] == "This date has passed."
}

test "a date is spelled out on its card, in the page's language and the notice's numerals" {
  tab = open_ready()
  spelled = css(".fact .spelled")
  tab.type("Value of date", "")
  expect tab.texts(spelled) == []
  tab.type("Value of date", "2027-01-12")
  expect tab.texts(spelled) == ["Tuesday 12 January 2027"]
  expect remarks(tab)[0] == "This date has passed."

  tab.click("عربي")
  expect tab.texts(spelled) == ["الثلاثاء ١٢ كانون الثاني ٢٠٢٧"]
  tab.click("123")
  expect tab.texts(spelled) == ["الثلاثاء 12 كانون الثاني 2027"]
}

test "a new fact can be used, and can be removed while it isn't" {
  tab = open_ready()
  tab.click("Add a fact")
  tab.type("Kind", "Phone number")
  name_fact(tab, "clinic", "العيادة")
  tab.type("Value of clinic", "06 555 0177")
  expect remarks(tab)[4] == "Not used yet"

  rewrite_gate(tab, `{clinic} {date}`, `{العيادة} {التاريخ}`)
  expect on_poster(tab, gate, :arabic) == "06 555 0177 الثلاثاء ٩ آذار ٢٠٢٧"
  expect remarks(tab) == ["In 2 lines", "In 1 line", "In 1 line", "In 1 line", "In 1 line"]
  expect not tab.is_visible("Remove clinic")

  rewrite_gate(tab, "Gate", "البوابة")
  tab.click("Remove clinic")
  expect remarks(tab).size == 4
}

test "a name that's missing or taken is refused, and Cancel adds nothing" {
  tab = open_ready()
  tab.click("Add a fact")
  name_fact(tab, "clinic", "")
  expect tab.has_text(role(:dialog), "Each name has to be filled in")
  name_fact(tab, "clinic", "الهاتف")
  expect tab.has_text(role(:dialog), "Another fact has that name.")
  tab.click("Cancel")
  expect remarks(tab).size == 4
}

fn name_heights(tab: BrowserTab) -> List<F64> {
  tab.bounding_boxes(css(".fact .names > span")).map(box => box.height)
}

test "on a phone, the helpline's names keep their closing braces" {
  tab = open_ready()
  one_line = name_heights(tab)

  // The second is what a scroll bar leaves of the first.
  for width in [390, 375] {
    tab.resize(width, 800)
    expect name_heights(tab) == one_line
  }
}

test "at any width, a name stays in its card, and is broken only if it's wider than that" {
  set_time_limit(120s)
  tab = open_ready()
  for (english, arabic) in [("clinic phone", "هاتف العيادة"), ("w".repeat(30), "م")] {
    tab.click("Add a fact")
    name_fact(tab, english, arabic)
  }

  for width in 320..800 by 24 {
    tab.resize(width, 800)
    cards = tab.bounding_boxes(css(".fact .names"))
    names = tab.bounding_boxes(css(".fact .names > span"))
    expect names.size == 12
    for at, name in names {
      room = cards[at / 2].width
      expect name.width <= room and (name.height == names[0].height or name.width == room)
    }
  }
}
