import clock { FakeClock }
import json
import test_tabs { css, open_tab, wait }
import time
import ../rules/shelf { Shelf }
import ../steps {
  arabic_gate, can_export, english_gate, january_8, open_posted, open_ready, post, status,
}

with test_tabs
with Clock = FakeClock { ms: january_8 }

test "only a ready notice can be posted, and one that never was exports as it is" {
  tab = open_tab("/")
  expect tab.is_disabled("Post version 1")
  tab.click("Confirm anyway: Address line 1")
  expect tab.is_enabled("Post version 1") and can_export(tab)
}

test "a posted notice stays posted through a reload, a colour, numerals and an unused fact" {
  tab = open_posted()
  tab.reload()
  for button in ["Red", "123", "Add a fact"] { tab.click(button) }
  tab.type("Name in English", "last day")
  tab.type("Name in Arabic", "آخر يوم")
  tab.click("Add")
  expect status(tab) == ["Ready to export", "It reads as version 1, which is posted."]
  expect can_export(tab) and tab.is_disabled("Post version 2")
}

test "a change makes a posted notice a draft until it's confirmed and posted again" {
  tab = open_posted()
  changed = "It has changed since version 1 was posted."
  tab.type(english_gate, "Gate 6")
  expect status(tab) == ["1 line needs attention before export", changed]
  expect tab.is_disabled("Post version 2") and not can_export(tab)

  tab.type(arabic_gate, "البوابة ٦")
  tab.click("Confirm: Address line 1")
  expect status(tab) == ["Post it again to export", changed] and not can_export(tab)
  tab.click("Notices menu")
  expect tab.texts(css("[role=menuitemradio] .badge")) == ["Draft"]
  tab.press("escape")
  post(tab, 2)
  expect can_export(tab)
}

test "a fact's new value is a change until it's put back, and Undo removes no version" {
  set_time_limit(120s)
  tab = open_posted()
  tab.type("Value of opens", "10:00")
  expect tab.count(css(".stale-tag")) == 0 and not can_export(tab)
  tab.type("Value of opens", "09:00")
  expect can_export(tab) and tab.is_disabled("Post version 2")

  tab.type("Value of opens", "10:00")
  post(tab, 2)
  tab.type("Value of opens", "11:00")
  tab.click("Undo")
  expect tab.value("Value of opens") == "10:00" and can_export(tab)
  tab.click("Undo")
  expect tab.value("Value of opens") == "09:00" and not can_export(tab)
  post(tab, 3)
}

test "two tabs that both post one change make one version, and keep their Undo" {
  set_time_limit(120s)
  first = open_posted()
  second = open_tab("/")
  first.type("Value of opens", "10:00")
  wait(1s)
  post(second, 2)
  wait(1s)
  expect first.is_disabled("Post version 3") and first.is_enabled("Undo")
}

test "a tab that hasn't heard of another's version or edit posts nothing" {
  tab = open_posted()
  tab.type("Value of opens", "10:00")
  var shelf = json.decode<Shelf>(tab.stored(:unsent, "notices") else "")
  if each(true, false) {
    expect shelf.post(
      1,
      shelf.find(1).notice,
      time.date(Clock.now()),
      time.time_of_day(Clock.now()),
    )
  } else {
    shelf.change(1, it => it.apply(:enter_fact("opens", "07:00")))
  }

  tab.store(:unsent, "notices", json.encode(shelf), is_heard: false)
  tab.click("Post version 2")
  expect tab.has_text(css(".toast"), "Another tab")
  expect json.decode<Shelf>(tab.stored(:unsent, "notices") else "").find(1) == shelf.find(1)
}

test "a version that can't be saved isn't posted" {
  tab = open_posted()
  tab.set_storage_full(true)
  tab.type("Value of opens", "10:00")
  tab.click("Post version 2")
  expect tab.has_text(css(".toast"), "wasn’t posted") and not can_export(tab)
  expect tab.value("Value of opens") == "10:00"

  tab.set_storage_full(false)
  post(tab, 2)
  tab.reload()
  expect tab.value("Value of opens") == "10:00" and tab.is_disabled("Post version 3")
}
