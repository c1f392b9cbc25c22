// The page as a whole.
import test_tabs { css, open_tab }
import ./rules/direction { without_controls }
import ./steps { left_to_right }

with test_tabs

test "the first visit shows the example as a draft" {
  tab = open_tab("/")
  expect tab.is_visible(css("#poster .stamp"))
  expect tab.count(css("#poster [data-line='7'] .unfinished")) == 1
}

test "the README's example runs as it's shown, from the first visit to a correction" {
  set_time_limit(120s)
  tab = open_tab("/")
  expect tab.texts(css(".stale-tag")) == ["Stale"] and steps.is_draft(tab)
  tab.type(steps.arabic_gate, "المركز المجتمعي في المفرق، البوابة ٤")
  tab.click("Confirm: Address line 1")
  expect steps.status(tab) == ["Ready to export"]
  steps.post(tab, 1)
  expect steps.can_export(tab)

  steps.rewrite_gate(tab, "Mafraq community centre, gate 6", "المركز المجتمعي في المفرق، البوابة ٦")
  expect steps.status(tab)[0] == "Post it again to export"
  steps.post(tab, 2)
  expect steps.labelled(tab) == [steps.gate]
  expect steps.correction(tab, :english) == [
    "Update, version 2: Winter kit distribution",
    "Where:\nMafraq community centre, gate 6\nFor help, call +962 6 555 0123",
  ]
  expect steps.correction(tab, :arabic).map(it => without_controls(it)) == [
    "تحديث، النسخة ٢: توزيع مستلزمات الشتاء",
    "المكان:\nالمركز المجتمعي في المفرق، البوابة ٦\nللمساعدة اتصلوا على +962 6 555 0123",
  ]
}

test "in Arabic the page is mirrored, and the notice's languages keep their sides" {
  tab = open_tab("/")
  tab.type(steps.english_gate, "Door 2")
  expect tab.bounding_box(css(".editor")).x < tab.bounding_box(css(".output")).x
  tab.click("عربي")
  expect tab.bounding_box(css(".editor")).x > tab.bounding_box(css(".output")).x
  expect tab.bounding_box(css("#line-7-english")).x < tab.bounding_box(css("#line-7-arabic")).x
  expect left_to_right(tab, 8).starts_with("+962 6 555 0123")
  expect tab.is_visible("تلزم مراجعة سطر واحد قبل التصدير")

  tab.click("تأكيد: السطر 1 من المكان")
  tab.click(css(".bar a"))
  expect tab.value(steps.english_gate) == "Door 2" and tab.is_visible("Ready to export")
}

test "the whole poster is in view on a laptop, and nothing spills out on a phone" {
  tab = open_tab("/")
  paper = tab.bounding_box(css("#poster > rect:first-child"))
  expect paper.height > 500.0 and paper.y + paper.height < tab.bounding_box("Download picture").y
  tab.resize(360, 740)
  expect not tab.overflows_horizontally(css("html"))
}

test "random use never panics, or leaves a stale line in a notice that's called ready" {
  set_time_limit(120s)
  tab = steps.open_ready()
  for _ in 0..8 {
    tab.run_random_steps(10)
    if tab.count(css(".stale-tag")) > 0 { expect tab.count(css(".readiness.ready")) == 0 }
  }
}
