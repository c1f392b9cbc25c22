import json
import test_tabs { css, open_tab, wait }
import ./rules/shelf { Shelf }
import ./steps { arabic_gate, english_gate, is_draft, open_ready }

with test_tabs

test "a reload keeps the wording, and whether it's stale" {
  tab = open_ready()
  tab.reload()
  expect tab.value(english_gate) == "Gate 4" and not is_draft(tab)
  tab.type(english_gate, "Door 4")
  tab.reload()
  expect tab.value(english_gate) == "Door 4" and is_draft(tab)
}

test "Undo takes back a confirmation, and then each field's typing" {
  tab = open_ready()
  tab.click("Undo")
  expect is_draft(tab) and tab.value(arabic_gate) == "البوابة ٤"
  tab.click("Undo")
  expect tab.value(arabic_gate).ends_with("٢") and tab.value(english_gate) == "Gate 4"
  tab.click("Undo")
  expect tab.is_disabled("Undo")
  for _ in 0..3 { tab.click("Redo") }
  expect not is_draft(tab) and tab.is_disabled("Redo")
}

test "typing after an Undo is a step of its own" {
  tab = open_ready()
  for wording in ["Door", "Hall"] {
    tab.type(english_gate, wording)
    expect tab.is_disabled("Redo")
    tab.click("Undo")
    expect tab.value(english_gate) == "Gate 4" and not is_draft(tab)
  }
}

test "the keys bring back a removed block, as stale as it was" {
  tab = open_tab("/")
  tab.click("Remove Address")
  tab.press("ctrl+z")
  expect tab.count(css(".block")) == 4 and is_draft(tab)
  tab.press("ctrl+shift+z")
  expect tab.count(css(".block")) == 3 and not is_draft(tab)
}

test "two tabs keep each other's edits, and one's edit stops the other's export" {
  first = open_ready()
  second = open_tab("/")
  second.type(english_gate, "Door 4")
  wait(1s)
  expect first.is_disabled("Download picture") and first.is_disabled("Undo")

  first.type(arabic_gate, "الباب ٤")
  second.type("Value of opens", "08:00")
  wait(1s)
  for tab in [first, second] {
    expect tab.value(english_gate) == "Door 4" and tab.value(arabic_gate) == "الباب ٤"
    expect tab.value("Value of opens") == "08:00"
  }
}

test "a removed block can still be brought back after another tab starts a notice" {
  first = open_ready()
  second = open_tab("/")
  first.click("Remove Checklist")
  wait(1s)
  steps.choose(second, "New notice")
  wait(1s)
  expect first.is_enabled("Undo")
  first.click("Undo")
  expect first.count(css(".block")) == 4
}

test "Undo doesn't erase an edit that this tab hasn't yet heard of" {
  tab = open_ready()
  saved = tab.stored(:unsent, "notices") else ""
  tab.store(:unsent, "notices", saved.replace("09:00", "07:00"), is_heard: false)
  tab.click("Undo")
  expect tab.value("Value of opens") == "07:00"
}

test "Undo goes back just as far as another tab's last change to the same notice" {
  set_time_limit(120s)
  (is_same_notice, is_heard, edits_after) =
    (each(true, false), each(true, false), each(true, false))
  tab = open_tab("/")
  tab.click("Remove Checklist")

  var shelf = json.decode<Shelf>(tab.stored(:unsent, "notices") else "")
  id = if is_same_notice { 1 } else { shelf.add(starters.blank()) }
  shelf.change(id, it => it.apply(:enter_fact("opens", "07:00")))
  tab.store(:unsent, "notices", json.encode(shelf), is_heard: is_heard)
  wait(1s)

  if edits_after { tab.click("Red") }
  for _ in 0..3 { tab.press("ctrl+z") }
  kept = json.decode<Shelf>(tab.stored(:unsent, "notices") else "")
  expect kept.find(id) == shelf.find(id)
  expect tab.count(css(".block")) == if is_same_notice { 3 } else { 4 }
}

test "when storage is full, the page says so and goes on working" {
  tab = open_ready()
  tab.set_storage_full(true)
  tab.type(english_gate, "Door 4")
  expect tab.value(english_gate) == "Door 4" and is_draft(tab)
  expect tab.screen().contains("saved")
  tab.type(arabic_gate, "الباب ٤")
  tab.click("Undo")
  expect tab.value(english_gate) == "Door 4" and tab.value(arabic_gate) == "البوابة ٤"
}

test "saved notices that can't be read are reported" {
  tab = open_tab("/")
  tab.store(:unsent, "notices", `{"notices": [], "last_used": 1, "next_id": 2}`)
  tab.reload()
  expect tab.has_text(css(".alert"), "couldn’t be read") and tab.count(css(".block")) == 4
}
