import clock { FakeClock }
import test_tabs { BrowserTab, css, open_blank_tab, open_tab, wait }
import ../steps { january_8, labelled, open_posted, post, rewrite_gate }

with test_tabs
with Clock = FakeClock { ms: january_8 }

fn is_near(a: F64, b: F64) -> Bool { (a - b).abs() < 2.0 }

test "the poster and the printout draw every line beside its own partner, in the editor's order" {
  tab = steps.open_ready()
  tab.click("Remove Checklist line 1")
  expected = [
    ("Winter kit distribution", "توزيع مستلزمات الشتاء"),
    (
      "Free of charge: 5 blankets and a heater for each registered family",
      "مجانًا: ٥ بطانيات ومدفأة لكل أسرة مسجلة",
    ),
    ("When", "الموعد"),
    ("Tuesday 12 January 2027", "الثلاثاء ١٢ كانون الثاني ٢٠٢٧"),
    ("From 9:00 am to 2:30 pm", "من ٩:٠٠ صباحًا إلى ٢:٣٠ ظهرًا"),
    ("Where", "المكان"),
    ("Gate 4", "البوابة ٤"),
    (
      "For help, call +962 6 555 0123",
      "للمساعدة اتصلوا على \u{200f}\u{202d}+962 6 555 0123\u{202c}\u{200f}",
    ),
    ("What to bring", "ما يجب إحضاره"),
    ("ID for everyone over 18", "إثبات شخصية لكل من تجاوز ١٨ عامًا"),
  ]

  for drawing in ["#poster", "#printout"] {
    tab.set_printing(drawing == "#printout")
    expect tab.count(css("{drawing} [data-line]")) == expected.size
    for at, (english, arabic) in expected {
      row = "{drawing} > g:nth-of-type({at + 1})"
      expect tab.texts(css("{row} .english text")).join(" ") == english
      expect tab.texts(css("{row} .arabic text")).join(" ") == arabic
    }
  }
}

test "on the poster, each line is level with its partner and mirrors it" {
  tab = open_tab("/")
  paper = tab.bounding_box(css("#poster > rect:first-child"))
  english = tab.bounding_boxes(css("#poster .english text:first-of-type"))
  arabic = tab.bounding_boxes(css("#poster .arabic text:first-of-type"))
  expect english.size == 11 and arabic.size == 11
  for at, left in english {
    right = arabic[at]

    // Arabic's vowel marks stick out of the line's box, so its box surrounds the English one.
    expect right.y - 0.5 < left.y and left.y + left.height < right.y + right.height + 0.5
    expect is_near(left.x - paper.x, paper.x + paper.width - right.x - right.width)
    expect left.x + left.width < paper.x + paper.width / 2.0 < right.x
  }
}

test "the poster's tick boxes mirror each other, and each line is below the one before" {
  tab = open_tab("/")
  paper = tab.bounding_box(css("#poster > rect:first-child"))
  left = tab.bounding_box(css("#poster [data-line='10'] .english .box"))
  right = tab.bounding_box(css("#poster [data-line='10'] .arabic .box"))
  expect is_near(left.x - paper.x, paper.x + paper.width - right.x - right.width)

  for column in ["english", "arabic"] {
    lines = tab.bounding_boxes(css("#poster .{column} text"))
    expect lines.size > 11
    for at in 1..lines.size {
      expect lines[at].y + lines[at].height / 2.0 > lines[at - 1].y + lines[at - 1].height
    }
  }
}

test "a notice that's too long says so, and a long word stays in its column" {
  tab = open_tab("/")
  expect not tab.has_text(css(".output"), "too long")
  tab.paste(steps.english_gate, " gate".repeat(900) + " " + "W".repeat(80))
  expect tab.has_text(css(".output"), "too long")
  paper = tab.bounding_box(css("#poster > rect:first-child"))
  for line in tab.bounding_boxes(css("#poster .english text")) {
    expect line.x + line.width < paper.x + paper.width / 2.0
  }
}

test "a long list with no spaces stays in its field, and the page says that it will print small" {
  tab = open_tab("/")
  tab.paste(steps.arabic_gate, " " + List.filled_by(40, at => "{101 + at}").join("-"))
  tab.focus(steps.english_gate)
  expect tab.has_text(css(".output"), "print very small")
  expect tab.bounding_box(css("#line-7 .phone")).x >= tab.bounding_box(steps.arabic_gate).x
}

fn foot(tab: BrowserTab, drawing: Str = "#poster") -> List<Text> {
  tab.texts(css("{drawing} .foot"))
}

test "version 1 has a foot and no label, which a later day doesn't change" {
  tab = open_posted()
  english = "Version 1, posted 8 January 2027"
  expect foot(tab) == [english, "النسخة ١، نُشرت في ٨ كانون الثاني ٢٠٢٧"] and labelled(tab) == []
  expect tab.count(css("select")) == 0
  tab.close()
  wait(48h)

  later = open_tab("/")
  for button in ["Red", "123"] { later.click(button) }
  expect foot(later) == [english, "النسخة 1، نُشرت في 8 كانون الثاني 2027"] and labelled(later) == []
}

test "the foot has the device's own date, and there's none before posting" {
  tab = open_blank_tab()
  tab.set_time_zone("Pacific/Honolulu")
  tab.visit("/")
  rewrite_gate(tab, "Gate 4", "البوابة ٤")
  expect foot(tab) == []
  post(tab, 1)
  expect foot(tab)[0] == "Version 1, posted 7 January 2027"
}

test "a draft has no foot, and version 2 labels just its changed line, on paper too" {
  tab = open_posted()
  rewrite_gate(tab, "Gate 6", "البوابة ٦")
  expect foot(tab) == [] and labelled(tab) == [steps.gate]
  post(tab, 2)
  for drawing in ["#poster", "#printout"] {
    tab.set_printing(drawing == "#printout")
    expect labelled(tab, drawing: drawing) == [steps.gate]
    expect foot(tab, drawing: drawing) == [
      "Version 2, posted 8 January 2027",
      "النسخة ٢، نُشرت في ٨ كانون الثاني ٢٠٢٧",
      "Replaces earlier versions",
      "تحل محل النسخ السابقة",
    ]
  }
}

test "the labels and the foot are mirrored and level, and cover no words" {
  tab = open_posted()
  rewrite_gate(tab, "Gate 6", "البوابة ٦")
  post(tab, 2)
  paper = tab.bounding_box(css("#poster > rect:first-child"))
  words = tab.bounding_boxes(css("#poster :is(.english, .arabic) text"))
  boxes = tab.bounding_boxes(css("#poster :is(.label rect + rect, .foot)"))
  for at in [0, 2, 4] {
    (left, right) = (boxes[at], boxes[at + 1])
    expect (left.x - paper.x - (paper.x + paper.width - right.x - right.width)).abs() < 2.0
    expect (left.y - right.y).abs() < 2.0 and left.y + left.height < paper.y + paper.height
    expect not words.any(it => it.overlaps(left) or it.overlaps(right))
  }
}

test "the labels go by the chosen version, until a reload or the next posting" {
  set_time_limit(120s)
  tab = open_posted()
  tab.type("Value of opens", "10:00")
  post(tab, 2)
  tab.type("Value of helpline", "079 555 0199")
  expect tab.texts(css("option")) == ["Version 2", "Version 1"] and labelled(tab) == [8]
  tab.type("Changes since", "Version 1")
  expect labelled(tab) == [5, 8]

  post(tab, 3)
  expect tab.value("Changes since") == "2" and labelled(tab) == [8]
  tab.type("Changes since", "Version 1")
  expect labelled(tab) == [5, 8] and steps.can_export(tab)
  tab.reload()
  expect tab.value("Changes since") == "2" and labelled(tab) == [8]
}

test "the whole foot is in view and the zoom buttons are off the poster, in either language" {
  set_time_limit(120s)
  tab = open_posted()
  rewrite_gate(tab, "Gate 6", "البوابة ٦")
  post(tab, 2)
  if each(false, true) { tab.click("عربي") }
  for (width, height) in [(1440, 1000), (1280, 720), (390, 800)] {
    tab.resize(width, height)
    tab.hover(css("#poster"))
    (paper, wall) = (tab.bounding_box(css("#poster")), tab.bounding_box(css(".wall")))
    (feet, buttons) =
      (tab.bounding_boxes(css("#poster .foot")), tab.bounding_boxes(css(".paper button")))
    expect feet.size == 4 and buttons.size == 3 and not buttons.any(it => it.overlaps(paper))
    for box in feet + buttons { expect box.y + box.height <= wall.y + wall.height + 0.5 }
  }

  width = tab.bounding_box(css("#poster")).width
  tab.click(css(".paper button:first-of-type"))
  wait(1s)
  expect tab.bounding_box(css("#poster")).width > 1.9 * width
}
