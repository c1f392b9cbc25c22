import test_tabs { css, open_tab }
import ../steps {
  arabic_gate, english_gate, flags, gate, is_draft, on_poster, open_ready, rewrite_gate, status,
}

with test_tabs

test "a stale line shows what changed, and stays stale until it's confirmed" {
  tab = open_tab("/")
  expect flags(tab, gate) == [
    "The numbers differ. Only the English has 4. Only the Arabic has 2.",
    "The English has changed. Does the Arabic still match?",
  ]
  expect tab.name_of(css(".stale textarea")) == arabic_gate
  expect tab.texts(css(".review .sides p"))
    == ["Mafraq community centre, gate 2", "Mafraq community centre, gate 4"]
  expect tab.has_text(css(".review del"), "2") and tab.has_text(css(".review ins"), "4")

  tab.type(arabic_gate, "البوابة ٤")
  expect flags(tab, gate) == ["Both languages have changed. Do they match?"] and is_draft(tab)

  tab.click("Confirm: Address line 1")
  expect flags(tab, gate) == [] and not is_draft(tab)
  expect on_poster(tab, gate, :arabic) == "البوابة ٤"
  expect on_poster(tab, gate, :english) == "Mafraq community centre, gate 4"
}

test "editing the Arabic makes the English stale, and taking the edit back ends that" {
  tab = open_ready()
  tab.type(arabic_gate, "المدخل ٤")
  expect flags(tab, gate) == ["The Arabic has changed. Does the English still match?"]
  expect tab.name_of(css(".stale textarea")) == english_gate and is_draft(tab)
  tab.type(arabic_gate, "البوابة ٤")
  expect not is_draft(tab)
}

test "numbers that differ can be confirmed, and stay flagged" {
  tab = open_ready()
  tab.type(english_gate, "Gates 2, 5")
  tab.type(arabic_gate, "البوابات ۵، ٢")
  tab.click("Confirm anyway: Address line 1")
  expect flags(tab, gate) == ["The same numbers come in a different order."] and not is_draft(tab)
}

test "zeros at the end of a number count, unless only zeros follow its last mark" {
  set_time_limit(120s)
  tab = open_tab("/")
  for (english, arabic, only_english, only_arabic) in [
    ("On 15.10", "يوم ١٥.١", "15.10", "15.1"),
    ("Blocks 1,10", "القطاعات 1,1", "1.10", "1.1"),
    ("2.50 JD", "٢٫٥ دينار", "2.50", "2.5"),
  ] {
    tab.type(english_gate, english)
    tab.type(arabic_gate, arabic)
    tab.click("Confirm anyway: Address line 1")
    expect flags(tab, gate) == [
      "The numbers differ. Only the English has {only_english}. Only the Arabic has {only_arabic}.",
    ]
    expect not is_draft(tab)
  }

  for (english, arabic) in [("2.50", "٢٫٥٠"), ("1,500", "١٥٠٠"), ("9.00", "٩"), ("09:00", "٩")] {
    rewrite_gate(tab, english, arabic)
    expect flags(tab, gate) == []
  }
}

test "facts that have changed places are flagged until they're put in order, and block nothing" {
  tab = open_ready()
  reordered = "The same shared facts come in a different order."
  tab.type("Schedule line 2 in Arabic", `من {النهاية} إلى {البداية}`)
  expect flags(tab, 5) == [reordered, "The Arabic has changed. Does the English still match?"]

  tab.click("Confirm anyway: Schedule line 2")
  expect flags(tab, 5) == [reordered] and tab.is_enabled("Print or save as PDF")
  expect status(tab)
    == ["Ready to export", "1 confirmed line has shared facts in a different order."]
  tab.click("Show me")
  expect tab.is_focused("Schedule line 2 in English")

  tab.type("Schedule line 2 in Arabic", `من {البداية} إلى {النهاية}`)
  tab.click("Confirm: Schedule line 2")
  expect flags(tab, 5) == [] and status(tab) == ["Ready to export"]
}

test "a date may change places with a time, and only a fact's first mention counts" {
  tab = open_tab("/")
  rewrite_gate(tab, `{date} at {opens}`, `{البداية} يوم {التاريخ}`)
  expect flags(tab, gate) == []
  rewrite_gate(tab, `{opens} to {closes}, so come at {opens}`, `من {البداية} إلى {النهاية}`)
  expect flags(tab, gate) == []
}

test "a line with one language can't be confirmed" {
  tab = open_ready()
  tab.type(arabic_gate, " ")
  expect flags(tab, gate) == ["The Arabic is missing."] and tab.count(css(".review")) == 0
}

test "a confirmed line is still a draft if its facts don't match" {
  tab = open_tab("/")
  rewrite_gate(tab, `{opens} {gat}`, "صباحًا")
  expect flags(tab, gate) == [`The Arabic leaves out {البداية}.`, `{gat} isn’t a shared fact.`]
  expect is_draft(tab)
}

test "partners' fields stay level when one grows" {
  tab = open_tab("/")
  tab.paste(arabic_gate, "\nسطر\nسطر\nسطر")
  (left, right) = (tab.bounding_box(english_gate), tab.bounding_box(arabic_gate))
  expect left.y == right.y and left.height == right.height > 80.0 and left.x < right.x
}
