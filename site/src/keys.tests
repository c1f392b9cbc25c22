// The keys that undo and redo. The browser has a history of its own, which these tests reach too.
import test_tabs { BrowserTab, css }
import ./steps { open_january }

with test_tabs

const helpline = "Value of helpline"

fn with_new_helpline() -> BrowserTab {
  tab = open_january()
  tab.resize(1440, 1000)
  tab.press_in(helpline, "ctrl+a")
  tab.paste(helpline, "079 555 0199")
  tab
}

test "Ctrl+Z in a new line takes the line away, and leaves the helpline" {
  set_time_limit(120s)
  tab = with_new_helpline()
  tab.click("Add a line: Checklist")
  tab.press("ctrl+z")
  expect tab.value(helpline) == "079 555 0199" and tab.count("Checklist line 3 in English") == 0
  tab.click("Text messages")
  tab.click("Copy: English")
  expect (tab.copied() else "").contains("For help, call 079 555 0199\n")
}

test "Ctrl+Z in another line brings back a removed one, and leaves the helpline" {
  tab = with_new_helpline()
  tab.click("Remove Checklist line 2")
  tab.click("Checklist line 1 in English")
  tab.press("ctrl+z")
  expect tab.value(helpline) == "079 555 0199" and tab.count("Checklist line 2 in English") == 1
}

test "Ctrl+Z in a time's field takes back the time, and leaves the helpline" {
  tab = with_new_helpline()
  tab.type("Value of closes", "16:00")
  tab.press_in("Value of closes", "ctrl+z")
  expect tab.value(helpline) == "079 555 0199" and tab.value("Value of closes") == "14:30"
}

test "Ctrl+Z in a new copy has nothing to take back" {
  tab = with_new_helpline()
  tab.click("Notices menu")
  tab.click("Make a copy")
  tab.click("Checklist line 1 in English")
  tab.press("ctrl+z")
  expect tab.value(helpline) == "079 555 0199"
}
