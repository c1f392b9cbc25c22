import clock { FakeClock }
import test_tabs { BrowserTab, css, open_tab, wait }
import ../rules/language { Language }
import ../steps {
  can_export, choose, flip, full_message, january_8, labelled, open_january, open_posted,
}

with test_tabs
with Clock = FakeClock { ms: january_8 }

const free_of_charge = "Heading line 1"

fn both_sent(tab: BrowserTab) -> List<Text> {
  Language.all.map(language => full_message(tab, language))
}

// What's said to be left out, and then the costs in Arabic and English.
fn notes(tab: BrowserTab) -> List<Text> {
  tab.click("Text messages")
  tab.texts(css(".poster-only-note, .message small"))
}

fn poster(tab: BrowserTab) -> List<Text> {
  tab.click("Poster")
  tab.texts(css("#poster text"))
}

test "two poster-only lines leave both messages, and stay on the poster" {
  set_time_limit(120s)
  tab = open_january()
  expect tab.count(css("[role=switch]")) == 7 and tab.count(css(".block-title [role=switch]")) == 0
  before = poster(tab)
  expect notes(tab) == ["284 characters, 5 SMS parts", "290 characters, 2 SMS parts"]

  flip(tab, [free_of_charge, "Checklist line 2"])
  expect notes(tab) == [
    "2 poster-only lines are left out.",
    "208 characters, 4 SMS parts",
    "197 characters, 2 SMS parts",
  ]
  expect full_message(tab, :english).ends_with("\nWhat to bring:\n- Your registration certificate")
  expect poster(tab) == before and can_export(tab)
}

test "a title goes with its last line, through Undo, a reload, a copy and a file" {
  set_time_limit(120s)
  tab = open_january()
  flip(tab, [free_of_charge, "Checklist line 2"])
  longer = both_sent(tab)
  flip(tab, ["Checklist line 1"])
  expect notes(tab) == [
    "3 poster-only lines are left out.",
    "176 characters, 3 SMS parts",
    "149 characters, 1 SMS part",
  ]
  shorter = both_sent(tab)
  expect not shorter[1].contains("ما يجب إحضاره") and shorter[0] == """
    Winter kit distribution

    When:
    Tuesday 12 January 2027
    From 9:00 am to 2:30 pm

    Where:
    Mafraq community centre, gate 4
    For help, call +962 6 555 0123
    """

  tab.click("Undo")
  expect both_sent(tab) == longer and not tab.is_checked("Poster only: Checklist line 1")
  tab.click("Redo")
  expect both_sent(tab) == shorter and tab.is_checked("Poster only: Checklist line 1")
  tab.reload()
  expect both_sent(tab) == shorter
  choose(tab, "Make a copy")
  expect both_sent(tab) == shorter

  choose(tab, "Save draft to a file")
  colleague = open_tab("/", browser: "translator")
  steps.open_file(colleague, tab.downloads()[0].body)
  expect both_sent(colleague) == shorter
}

test "a poster-only line is checked like any other, but costs nothing" {
  set_time_limit(120s)
  tab = open_january()
  flip(tab, [free_of_charge])
  tab.type("Heading line 1 in English", "It’s free")
  expect tab.name_of(css(".stale textarea")) == "Heading line 1 in Arabic"
  expect tab.is_visible(css("#flags-2 .numbers")) and not can_export(tab)

  tab.click("Confirm anyway: Heading line 1")
  expect tab.is_checked("Poster only: Heading line 1") and can_export(tab)
  expect notes(tab) == [
    "1 poster-only line is left out.",
    "244 characters, 4 SMS parts",
    "223 characters, 2 SMS parts",
  ]
}

test "a phone number's line keeps its direction mark, when the one above is left out or dragged away" {
  set_time_limit(120s)
  tab = open_january()
  flip(tab, ["Address line 1"])
  tab.type("Address line 2 in English", `{helpline}`)
  tab.type("Address line 2 in Arabic", `{الهاتف}`)
  tab.click("Confirm: Address line 2")
  before = both_sent(tab)
  expect before[0].contains("\n\nWhere:\n\u{200e}+962 6 555 0123\n\nWhat")
  expect before[1].contains("المكان:\n\u{200f}\u{200f}\u{202d}+962 6 555 0123\u{202c}\u{200f}\n\n")

  tab.drag("Move Address line 1", "Move Address line 2")
  expect tab.value("Address line 2 in English") == "Mafraq community centre, gate 4"
  expect tab.is_checked("Poster only: Address line 2")
  expect not tab.is_checked("Poster only: Address line 1") and both_sent(tab) == before
}

test "a heading's title and an empty block are sent, and the page says when nothing is" {
  set_time_limit(120s)
  tab = open_january()
  flip(tab, [free_of_charge])
  for block in ["Schedule", "Address", "Checklist"] {
    flip(tab, ["{block} line 1", "{block} line 2"])
  }

  expect both_sent(tab) == ["Winter kit distribution", "توزيع مستلزمات الشتاء"]

  tab.click("Text messages")
  tab.click("Remove Heading")
  expect tab.texts(css(".panel p"))
    == ["6 poster-only lines are left out.", "There’s nothing to send."]
  expect tab.count(css(".panel :is(button, a)")) == 0
  tab.click("Poster")
  expect tab.is_enabled("Print or save as PDF") and not steps.is_draft(tab)

  for line in [2, 1] { tab.click("Remove Checklist line {line}") }
  expect both_sent(tab) == ["What to bring:", "ما يجب إحضاره:"]
}

test "the Poster only switch isn't a change to a posted notice" {
  tab = open_posted()
  flip(tab, [free_of_charge])
  expect can_export(tab) and tab.is_disabled("Post version 2") and labelled(tab) == []
  expect tab.texts(css("#poster .foot"))[0] == "Version 1, posted 8 January 2027"
  expect notes(tab)[1..] == ["244 characters, 4 SMS parts", "223 characters, 2 SMS parts"]
}

test "the Poster only switch is a step of its own between two runs of typing" {
  tab = open_january()
  tab.type(steps.english_gate, "Gate 5")
  flip(tab, ["Address line 1"])
  tab.type(steps.english_gate, "Gate 6")
  tab.click("Undo")
  expect tab.value(steps.english_gate) == "Gate 5" and tab.is_checked("Poster only: Address line 1")
  tab.click("Undo")
  expect tab.value(steps.english_gate) == "Gate 5" and tab.count(css(".poster-only")) == 0
}

test "two tabs that each switch a line keep both" {
  first = open_january()
  second = open_tab("/")
  flip(first, [free_of_charge])
  flip(second, ["Checklist line 2"])
  wait(1s)
  for tab in [first, second] { expect notes(tab)[0] == "2 poster-only lines are left out." }
}

test "on a phone, the line that has the switch on says so, in either language of the page" {
  tab = open_january()
  flip(tab, [free_of_charge])
  tab.resize(360, 740)
  expect tab.texts(css(".poster-only label")) == ["Poster only"]
  expect not tab.overflows_horizontally(css("html"))
  tab.click("عربي")
  expect tab.texts(css(".poster-only label")) == ["للملصق فقط"]
  expect not tab.overflows_horizontally(css("html"))
  tab.click(css("[role=tab]:nth-of-type(2)"))
  expect tab.texts(css(".poster-only-note")) == ["استُبعد سطر واحد لأنه للملصق فقط."]
}
