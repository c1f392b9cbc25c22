import test_tabs { css, open_tab }
import ../steps {
  arabic_gate, english_gate, flags, gate, is_draft, on_poster, open_ready, rewrite_gate,
}

with test_tabs

test "a stale line shows what changed, and stays stale until it's confirmed" {
  tab = open_tab("/")
  expect flags(tab, gate) == [
    "The numbers differ. Only the English has 4. Only the Arabic has 2.",
    "The English has changed. Does the Arabic still match?",
  ]
  expect tab.name_of(css(".stale textarea")) == arabic_gate
  expect tab.texts(css(".review .sides p"))
    == ["Mafraq community centre, gate 2", "Mafraq community centre, gate 4"]
  expect tab.has_text(css(".review del"), "2") and tab.has_text(css(".review ins"), "4")

  tab.type(arabic_gate, "البوابة ٤")
  expect flags(tab, gate) == ["Both languages have changed. Do they match?"] and is_draft(tab)

  tab.click("Confirm: Address line 1")
  expect flags(tab, gate) == [] and not is_draft(tab)
  expect on_poster(tab, gate, :arabic) == "البوابة ٤"
  expect on_poster(tab, gate, :english) == "Mafraq community centre, gate 4"
}

test "editing the Arabic makes the English stale, and taking the edit back ends that" {
  tab = open_ready()
  tab.type(arabic_gate, "المدخل ٤")
  expect flags(tab, gate) == ["The Arabic has changed. Does the English still match?"]
  expect tab.name_of(css(".stale textarea")) == english_gate and is_draft(tab)
  tab.type(arabic_gate, "البوابة ٤")
  expect not is_draft(tab)
}

test "numbers that differ can be confirmed, and stay flagged" {
  tab = open_ready()
  tab.type(english_gate, "Gates 2, 5")
  tab.type(arabic_gate, "البوابات ۵، ٢")
  tab.click("Confirm anyway: Address line 1")
  expect flags(tab, gate) == ["The same numbers come in a different order."] and not is_draft(tab)
}

test "a line with one language can't be confirmed" {
  tab = open_ready()
  tab.type(arabic_gate, " ")
  expect flags(tab, gate) == ["The Arabic is missing."] and tab.count(css(".review")) == 0
}

test "a confirmed line is still a draft if its facts don't match" {
  tab = open_tab("/")
  rewrite_gate(tab, `{opens} {gat}`, "صباحًا")
  expect flags(tab, gate) == [`The Arabic leaves out {البداية}.`, `{gat} isn’t a shared fact.`]
  expect is_draft(tab)
}

test "partners' fields stay level when one grows" {
  tab = open_tab("/")
  tab.paste(arabic_gate, "\nسطر\nسطر\nسطر")
  (left, right) = (tab.bounding_box(english_gate), tab.bounding_box(arabic_gate))
  expect left.y == right.y and left.height == right.height > 80.0 and left.x < right.x
}
