import test_tabs { css, role }
import ../rules/direction { without_controls }
import ../steps { arabic_gate, english_gate, flags, gate, is_draft, open_ready }

with test_tabs

test "typing @ offers the facts in that field's language" {
  tab = open_ready()
  tab.type(arabic_gate, "هاتف @اله")
  expect tab.texts(role(:option)) == ["الهاتف +962 6 555 0123"]
  tab.press("enter")
  expect tab.value(arabic_gate) == `هاتف {الهاتف}`
}

test "a fact goes in at the caret, and typing goes on after it" {
  tab = open_ready()
  tab.press_in(english_gate, "home")
  for key in ["@", "o", "p", "enter", "space"] { tab.press(key) }
  expect tab.value(english_gate) == `{opens} Gate 4`
}

test "an email address offers nothing" {
  tab = open_ready()
  tab.type(english_gate, "info@help")
  expect tab.count(role(:option)) == 0
}

test "the menu adds a fact to both languages, which then need confirming" {
  tab = open_ready()
  tab.click("Add a fact to both languages: Address line 1")
  tab.click(css("[role=menuitem]", text: "closes 2:30 pm"))
  expect tab.value(english_gate) == `Gate 4 {closes}`
  expect tab.value(arabic_gate) == `البوابة ٤ {النهاية}` and is_draft(tab)
}

test "a phone number that's typed in Arabic is shown as readers will see it" {
  tab = open_ready()
  tab.type(english_gate, "Call 079 555 0100")
  tab.type(arabic_gate, "هاتف 079 555 0100")
  expect without_controls(flags(tab, gate)[0]).ends_with("readers will see 079 555 0100.")
}

test "a field shows its facts' values, except while it's being edited" {
  tab = open_ready()
  tab.type("Value of opens", "08:15")
  expect tab.texts(css("#line-5 .as-read"))
    == ["From 8:15 am to 2:30 pm", "من ٨:١٥ صباحًا إلى ٢:٣٠ ظهرًا"]
  tab.click("Schedule line 2 in Arabic")
  expect tab.texts(css("#line-5 .as-read")) == ["From 8:15 am to 2:30 pm"]
}

test "one edit makes the other side Stale, and then editing that leaves both To confirm" {
  tab = open_ready()
  tab.type(english_gate, "Gate 6")
  expect tab.texts(css(".stale-tag")) == ["Stale"]
  tab.type(arabic_gate, "البوابة ٦")
  expect tab.texts(css(".stale-tag")) == ["To confirm", "To confirm"] and is_draft(tab)
  tab.type(english_gate, "Gate 4")
  expect tab.texts(css(".stale-tag")) == ["Stale"]
}
