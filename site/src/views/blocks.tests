import test_tabs { BrowserTab, css, open_tab }
import ../steps { flags, gate, is_draft, move_up, open_ready }

with test_tabs

fn english_poster(tab: BrowserTab) -> List<Text> { tab.texts(css("#poster .english")) }

test "a new block is a draft until it's written in both languages and confirmed" {
  tab = open_ready()
  tab.click("Add a block: Schedule")
  expect tab.is_focused("Schedule 2 line 1 in English")
  expect flags(tab, 13) == ["This line is still empty."] and is_draft(tab)
  tab.type("Schedule 2 line 1 in English", "Closed on Fridays")
  tab.type("Schedule 2 line 1 in Arabic", "مغلق أيام الجمعة")
  expect flags(tab, 13) == ["This line is new. Do the two languages match?"] and is_draft(tab)
  tab.click("Confirm: Schedule 2 line 1")
  expect english_poster(tab)[11..] == ["When", "Closed on Fridays"] and not is_draft(tab)
}

test "a line is added to its own block, and removed in both languages" {
  tab = open_ready()
  tab.click("Add a line: Address")
  expect tab.is_focused("Address line 3 in English")
  tab.click("Remove Address line 3")
  tab.click("Remove Address line 1")
  expect tab.count(css("#poster [data-line]")) == 10
  expect tab.count(css("#poster [data-line='{gate}']")) == 0 and not is_draft(tab)
}

test "blocks and lines can be moved, and Escape calls a move off" {
  tab = open_ready()
  move_up(tab, "Address", last_key: "escape")
  expect english_poster(tab)[2] == "When"
  move_up(tab, "Address")
  expect english_poster(tab)[2..4] == ["Where", "Gate 4"]
  move_up(tab, "Address line 2")
  expect english_poster(tab)[4..6] == ["Gate 4", "When"]
  expect tab.texts(css("#poster .arabic"))[4..6] == ["البوابة ٤", "الموعد"] and not is_draft(tab)
}

test "dragging a line doesn't drag its block" {
  tab = open_ready()
  tab.drag("Move Address line 1", "Move Address line 2")
  expect english_poster(tab)[5] == "Where" and english_poster(tab)[7] == "Gate 4"
}

test "a double click removes one block, and not the one that takes its place" {
  tab = open_tab("/")
  tab.double_click("Remove Heading")
  expect tab.texts(css("h3")) == ["Schedule", "Address", "Checklist"]
}

test "a notice with no blocks says how to begin" {
  tab = open_tab("/")
  for name in ["Heading", "Schedule", "Address", "Checklist"] { tab.click("Remove {name}") }
  expect tab.has_text(css(".blocks"), "no blocks yet") and is_draft(tab)
}
