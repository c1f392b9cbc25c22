import test_tabs { BrowserTab, css, open_tab, wait }
import ../steps {
  arabic_gate, can_export, choose, english_gate, is_draft, open_file, open_posted, open_ready, post,
}

with test_tabs

test "a copy is edited apart from its original, and Undo doesn't cross between them" {
  tab = open_ready()
  choose(tab, "Make a copy")
  tab.type("Value of date", "2027-04-15")
  choose(tab, css("[role=menuitemradio]", showing: "9 March"))
  expect tab.value("Value of date") == "2027-03-09" and tab.is_disabled("Undo")
  tab.reload()
  expect tab.value("Value of date") == "2027-03-09"
  choose(tab, css("[role=menuitemradio]", showing: "15 April"))
  expect tab.value("Value of date") == "2027-04-15"
}

fn is_gate_stale(tab: BrowserTab) -> Bool {
  tab.count(css(".stale textarea")) == 1
    and tab.name_of(css(".stale textarea")) == arabic_gate
    and is_draft(tab)
    and tab.is_disabled("Print or save as PDF")
    and tab.is_disabled("Download picture")
}

test "a stale line is stale in a copy, and confirming it there leaves the original stale" {
  tab = open_tab("/")
  choose(tab, "Make a copy")
  expect is_gate_stale(tab)
  tab.click("Text messages")
  expect tab.is_disabled("Copy: Arabic") and tab.is_disabled("Copy: English")
  expect tab.count("Open in Messages") == 0

  tab.click("Poster")
  tab.click("Confirm anyway: Address line 1")
  expect not is_draft(tab)
  choose(tab, css("[role=menuitemradio]", showing: "Draft"))
  expect is_gate_stale(tab)
}

test "the menu lists the newest notice first, and marks the drafts" {
  tab = open_ready()
  choose(tab, "New notice")
  tab.click("Notices menu")
  expect tab.texts(css("[role=menuitemradio] :is(.title, .badge)"))
    == ["Untitled notice", "Draft", "Winter kit distribution"]
}

test "deleting asks first, and the last notice leaves a blank one in every tab" {
  tab = open_ready()
  other = open_tab("/")
  choose(tab, "Delete this notice")
  tab.click("Cancel")
  expect tab.value(english_gate) == "Gate 4"
  choose(tab, "Delete this notice")
  tab.click("Delete")
  wait(1s)
  expect tab.value(english_gate) == "" and other.value(english_gate) == ""
}

test "a draft reaches a colleague with its stale line still stale" {
  tab = open_ready()
  tab.type(english_gate, "Door 4")
  choose(tab, "Save draft to a file")
  colleague = open_tab("/", browser: "translator")
  open_file(colleague, tab.downloads()[0].body)
  expect colleague.value(english_gate) == "Door 4" and is_draft(colleague)
  expect colleague.has_text(css(".review del"), "Gate")
}

test "a file that isn't a draft changes nothing" {
  tab = open_ready()
  open_file(tab, `{"budget": 5}`)
  expect tab.has_text(css(".toast"), "isn’t a draft") and tab.value(english_gate) == "Gate 4"
}

test "versions travel in a draft's file, and a copy starts with none" {
  set_time_limit(120s)
  tab = open_posted()
  tab.type("Value of opens", "10:00")
  post(tab, 2)
  choose(tab, "Save draft to a file")
  colleague = open_tab("/", browser: "translator")
  open_file(colleague, tab.downloads()[0].body)
  expect colleague.is_disabled("Post version 3") and can_export(colleague)
  for (preview, shown) in [
    ("Poster", ".foot"), ("Correction", ".bubble"), ("Versions", "summary"),
  ] {
    for it in [tab, colleague] { it.click(preview) }
    expect colleague.texts(css(shown)) == tab.texts(css(shown)) and tab.count(css(shown)) >= 2
  }

  tab.type("Value of opens", "11:00")
  choose(tab, "Make a copy")
  expect tab.is_enabled("Post version 1") and can_export(tab)
}
