// What the page says beside the exports: whether the notice is ready, and what a message costs.
import test_tabs { css, open_tab }
import ../steps {
  arabic_gate, english_cost, english_gate, full_message, open_ready, rewrite_gate, status,
}

with test_tabs

test "the lines that block an export are counted, and Show me goes to the first" {
  tab = open_tab("/")
  tab.click("Show me")
  expect tab.is_focused(arabic_gate)
  tab.type("Schedule title in Arabic", "متى")
  expect status(tab) == ["2 lines need attention before export"]
  tab.click("Show me")
  expect tab.is_focused("Schedule title in English")
}

test "numbers that were confirmed though they differ are mentioned beside the exports" {
  tab = open_tab("/")
  tab.click("Confirm anyway: Address line 1")
  expect status(tab) == ["Ready to export", "1 confirmed line has numbers that differ."]
}

test "a message's size is counted, and a costly character is named" {
  tab = open_ready()
  for name in ["Checklist", "Schedule", "Heading"] { tab.click("Remove {name}") }
  tab.click("Text messages")
  tab.type(english_gate, "a".repeat(40))
  expect tab.texts(css("#message-english small")) == ["78 characters, 1 SMS part"]
  tab.type(english_gate, "a".repeat(39) + "–")
  expect tab.has_text(css("#message-english small"), "78 characters, 2 SMS parts. Because of “–”")
}

test "a phone number alone on an English line is marked, and the page says what that costs" {
  tab = open_tab("/")
  tab.click("Text messages")
  rewrite_gate(tab, `{helpline}`, `{الهاتف}`)
  expect full_message(tab, :english).contains("\n\u{200e}+962 6 555 0123\n")
  expect english_cost(tab).contains(" 5 SMS parts. ")
  expect english_cost(tab).ends_with("A word on that line would make the message cheaper.")

  for (english, arabic) in [(`Call {helpline}`, `اتصل {الهاتف}`), ("1-250", "1-250")] {
    rewrite_gate(tab, english, arabic)
    expect not full_message(tab, :english).contains("\u{200e}")
    expect english_cost(tab).ends_with(" 2 SMS parts")
  }
}

test "a costly character is quoted only if it can be seen" {
  tab = open_tab("/")
  tab.click("Text messages")
  for (english, reason) in [
    ("Ask for سلمى", "Because of “س”,"),
    ("Gate\u{a0}4\u{200b}", "Because of an invisible character,"),
    ("\{helpline}\nDon’t wait", "Because of “’”,"),
  ] {
    tab.type(english_gate, english)
    expect english_cost(tab).contains(reason)
  }
}
