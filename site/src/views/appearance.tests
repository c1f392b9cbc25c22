import test_tabs { css, role, wait }
import ../steps { is_draft, on_poster, open_ready }

test "the numerals and the color change the poster, and make nothing stale" with test_tabs {
  tab = open_ready()
  tab.click("123")
  tab.click("Red")
  expect on_poster(tab, 4, :arabic) == "الثلاثاء 9 آذار 2027"
  expect tab.attribute(css("#poster"), "color") == "#a32a1f" and not is_draft(tab)
}

test "the keyboard is told what the numerals are for, as the pointer is" with test_tabs {
  tab = open_ready()
  tab.focus("Black")
  tab.press("tab")
  wait(1s)
  expect tab.texts(role(:tooltip)) == ["Numerals for Arabic dates and times"]
}
