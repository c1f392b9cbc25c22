// The keys that undo and redo. The browser has a history of its own, which these tests reach too.
import sim { one_of }
import test_tabs { BrowserTab, css, open_tab }
import ./steps { english_gate, open_january }

with test_tabs

const helpline = "Value of helpline"

fn with_new_helpline() -> BrowserTab {
  tab = open_january()
  tab.resize(1440, 1000)
  tab.press_in(helpline, "ctrl+a")
  tab.paste(helpline, "079 555 0199")
  tab
}

test "Ctrl+Z in a new line takes the line away, and leaves the helpline" {
  set_time_limit(120s)
  tab = with_new_helpline()
  tab.click("Add a line: Checklist")
  tab.press("ctrl+z")
  expect tab.value(helpline) == "079 555 0199" and tab.count("Checklist line 3 in English") == 0
  expect steps.full_message(tab, :english).contains("For help, call 079 555 0199\n")
}

test "Ctrl+Z in another line brings back a removed one, and leaves the helpline" {
  tab = with_new_helpline()
  tab.click("Remove Checklist line 2")
  tab.click("Checklist line 1 in English")
  tab.press("ctrl+z")
  expect tab.value(helpline) == "079 555 0199" and tab.count("Checklist line 2 in English") == 1
}

test "Ctrl+Z in a time's field takes back the time, and leaves the helpline" {
  tab = with_new_helpline()
  tab.type("Value of closes", "16:00")
  tab.press_in("Value of closes", "ctrl+z")
  expect tab.value(helpline) == "079 555 0199" and tab.value("Value of closes") == "14:30"
}

test "Ctrl+Z in a new copy has nothing to take back" {
  tab = with_new_helpline()
  steps.choose(tab, "Make a copy")
  tab.click("Checklist line 1 in English")
  tab.press("ctrl+z")
  expect tab.value(helpline) == "079 555 0199"
}

const fields: List<Text> = [helpline, "Value of closes", english_gate]

// All that the steps below can change.
fn state(tab: BrowserTab) -> List<Text> {
  fields.map(field => tab.value(field))
    + ["{tab.count(css(".pair"))} lines, {tab.count(css(".poster-only"))} poster only"]
}

// Each step changes something, and two in a row are never of one kind.
fn take_step(tab: BrowserTab, kind: Int, count: Int) {
  match kind {
    0 => tab.paste(helpline, "{count}")
    1 => tab.type("Value of closes", "16:{count.zero_pad(2)}")
    2 => tab.press_in(english_gate, "x")
    3 => tab.click("Add a line: Checklist")
    else => tab.click("Poster only: Heading line 1")
  }
}

test "wherever the focus is, a key undoes or redoes the latest step, and changes nothing else" {
  set_time_limit(120s)
  tab = open_tab("/")
  redo = each("ctrl+shift+z", "ctrl+y")
  var states: List<List<Text>> = [state(tab)], at = 0, kind = 4
  for round in 0..4 {
    for count in 0..2 + Sim.below(2) {
      kind = (kind + 1 + Sim.below(4)) % 5
      take_step(tab, kind, 10 * round + count)
      states = states[..at + 1] + [state(tab)]
      at += 1
    }

    for _ in 0..5 {
      (place, key) = (one_of(fields + ["Heading title in Arabic", "Red"]), one_of(["ctrl+z", redo]))
      tab.press_in(place, key)
      at = (if key == redo { at + 1 } else { at - 1 }).clamp(0, states.size - 1)
      expect (place, key, state(tab)) == (place, key, states[at])
    }
  }
}

test "in a dialog, the keys reach the typing in the field that has the focus, and no other" {
  set_time_limit(120s)
  tab = with_new_helpline()
  before = state(tab)
  tab.click("Add a fact")
  tab.type("Name in English", "day")
  for place in ["Name in Arabic", "Kind", "Cancel"] { tab.press_in(place, "ctrl+z") }
  expect tab.value("Name in English") == "day"
  for (key, name) in [("ctrl+z", ""), ("ctrl+shift+z", "day"), ("ctrl+z", "")] {
    for _ in 0..4 { tab.press_in("Name in English", key) }
    expect tab.value("Name in English") == name
  }

  tab.click("Cancel")
  expect state(tab) == before

  steps.choose(tab, "Delete this notice")
  tab.press("ctrl+z")
  tab.press("escape")
  expect state(tab) == before
}
