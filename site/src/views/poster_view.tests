import clock { FakeClock }
import test_tabs { BrowserTab, css, open_blank_tab, open_tab, wait }
import ../steps { january_8, labelled, open_posted, post, rewrite_gate }

with test_tabs
with Clock = FakeClock { ms: january_8 }

fn foot(tab: BrowserTab, drawing: Str = "#poster") -> List<Text> {
  tab.texts(css("{drawing} .foot"))
}

test "version 1 has a foot and no label, which a later day doesn't change" {
  tab = open_posted()
  english = "Version 1, posted 8 January 2027"
  expect foot(tab) == [english, "النسخة ١، نُشرت في ٨ كانون الثاني ٢٠٢٧"] and labelled(tab) == []
  expect tab.count(css("select")) == 0
  tab.close()
  wait(48h)

  later = open_tab("/")
  for button in ["Red", "123"] { later.click(button) }
  expect foot(later) == [english, "النسخة 1، نُشرت في 8 كانون الثاني 2027"] and labelled(later) == []
}

test "the foot has the device's own date, and there's none before posting" {
  tab = open_blank_tab()
  tab.set_time_zone("Pacific/Honolulu")
  tab.visit("/")
  rewrite_gate(tab, "Gate 4", "البوابة ٤")
  expect foot(tab) == []
  post(tab, 1)
  expect foot(tab)[0] == "Version 1, posted 7 January 2027"
}

test "a draft has no foot, and version 2 labels just its changed line, on paper too" {
  tab = open_posted()
  rewrite_gate(tab, "Gate 6", "البوابة ٦")
  expect foot(tab) == [] and labelled(tab) == [steps.gate]
  post(tab, 2)
  for drawing in ["#poster", "#printout"] {
    tab.set_printing(drawing == "#printout")
    expect labelled(tab, drawing: drawing) == [steps.gate]
    expect foot(tab, drawing: drawing) == [
      "Version 2, posted 8 January 2027",
      "النسخة ٢، نُشرت في ٨ كانون الثاني ٢٠٢٧",
      "Replaces earlier versions",
      "تحل محل النسخ السابقة",
    ]
  }
}

test "the labels and the foot are mirrored and level, and cover no words" {
  tab = open_posted()
  rewrite_gate(tab, "Gate 6", "البوابة ٦")
  post(tab, 2)
  paper = tab.bounding_box(css("#poster > rect:first-child"))
  words = tab.bounding_boxes(css("#poster :is(.english, .arabic) text"))
  boxes = tab.bounding_boxes(css("#poster :is(.label rect + rect, .foot)"))
  for at in [0, 2, 4] {
    (left, right) = (boxes[at], boxes[at + 1])
    expect (left.x - paper.x - (paper.x + paper.width - right.x - right.width)).abs() < 2.0
    expect (left.y - right.y).abs() < 2.0 and left.y + left.height < paper.y + paper.height
    expect not words.any(it => it.overlaps(left) or it.overlaps(right))
  }
}

test "the labels go by the chosen version, until a reload or the next posting" {
  set_time_limit(120s)
  tab = open_posted()
  tab.type("Value of opens", "10:00")
  post(tab, 2)
  tab.type("Value of helpline", "079 555 0199")
  expect tab.texts(css("option")) == ["Version 2", "Version 1"] and labelled(tab) == [8]
  tab.type("Changes since", "Version 1")
  expect labelled(tab) == [5, 8]

  post(tab, 3)
  expect tab.value("Changes since") == "2" and labelled(tab) == [8]
  tab.type("Changes since", "Version 1")
  expect labelled(tab) == [5, 8] and steps.can_export(tab)
  tab.reload()
  expect tab.value("Changes since") == "2" and labelled(tab) == [8]
}

test "the whole foot is in view and the zoom buttons are off the poster, in either language" {
  set_time_limit(120s)
  tab = open_posted()
  rewrite_gate(tab, "Gate 6", "البوابة ٦")
  post(tab, 2)
  if each(false, true) { tab.click("عربي") }
  for (width, height) in [(1440, 1000), (1280, 720), (390, 800)] {
    tab.resize(width, height)
    tab.hover(css("#poster"))
    (paper, wall) = (tab.bounding_box(css("#poster")), tab.bounding_box(css(".wall")))
    (feet, buttons) =
      (tab.bounding_boxes(css("#poster .foot")), tab.bounding_boxes(css(".paper button")))
    expect feet.size == 4 and buttons.size == 3 and not buttons.any(it => it.overlaps(paper))
    for box in feet + buttons { expect box.y + box.height <= wall.y + wall.height + 0.5 }
  }

  width = tab.bounding_box(css("#poster")).width
  tab.click(css(".paper button:first-of-type"))
  wait(1s)
  expect tab.bounding_box(css("#poster")).width > 1.9 * width
}
