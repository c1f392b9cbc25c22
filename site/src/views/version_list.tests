import clock { FakeClock }
import test_tabs { css, wait }
import ../steps { january_8, open_posted, post, rewrite_gate }

with test_tabs
with Clock = FakeClock { ms: january_8 }

test "the list of versions has each one, with its time and the words that it had then" {
  tab = open_posted()
  wait(4h)
  rewrite_gate(tab, "Gate 6", "البوابة ٦")
  tab.type("Value of helpline", "079 555 0199")
  tab.click("123")
  post(tab, 2)
  tab.click("Undo")
  tab.reload()
  tab.click("Versions")
  expect tab.texts(css("summary"))
    == ["Version 2 posted 8 January 2027 at 1:00 pm", "Version 1 posted 8 January 2027 at 9:00 am"]

  tab.click(css("summary", showing: "Version 1"))
  wait(1s)
  words = tab.texts(css(".versions p"))
  expect words.size == 22 and words[7] == "الثلاثاء ١٢ كانون الثاني ٢٠٢٧"
  expect words[12..16] == [
    "Mafraq community centre, gate 4",
    "المركز المجتمعي في المفرق، البوابة ٤",
    "For help, call +962 6 555 0123",
    "للمساعدة اتصلوا على \u{200f}\u{202d}+962 6 555 0123\u{202c}\u{200f}",
  ]
  expect tab.count(css(".versions :is(input, textarea, button)")) == 0
}

test "a copy has no list, foot or labels, and goes back to its poster" {
  tab = open_posted()
  rewrite_gate(tab, "Gate 6", "البوابة ٦")
  post(tab, 2)
  expect tab.count(css("#poster :is(.foot, .label)")) == 6
  for button in ["Versions", "Notices menu", "Make a copy"] { tab.click(button) }
  expect tab.texts(css("[role=tab]")) == ["Poster", "Text messages"]
  expect tab.is_enabled("Download picture") and tab.count(css("#poster :is(.foot, .label)")) == 0
}
