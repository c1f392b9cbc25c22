import test_tabs { BrowserTab, becomes_true, css, open_tab }
import url
import ./pictures { Area, Color, Picture }
import ./steps { arabic_gate, english_gate, open_ready, rewrite_gate, status }

with test_tabs

const white = Color { red: 0xff, green: 0xff, blue: 0xff }
const black = Color { red: 0x1b, green: 0x1b, blue: 0x1b }
const blue = Color { red: 0x17, green: 0x49, blue: 0x8f }

test "a stale line shuts every export, and confirming it opens them" {
  tab = open_tab("/")
  expect tab.is_disabled("Print or save as PDF") and tab.is_disabled("Download picture")
  tab.click("Text messages")
  expect tab.is_disabled("Copy: Arabic") and tab.is_disabled("Copy: English")
  expect tab.count("Open in Messages") == 0 and tab.count(css(".bubble"), showing: "DRAFT") == 2

  rewrite_gate(tab, "Gate 4", "البوابة ٤")
  expect tab.is_enabled("Copy: Arabic") and tab.is_enabled("Copy: English")
  expect tab.count("Open in Messages") == 2 and tab.count(css(".bubble"), showing: "DRAFT") == 0
  tab.click("Poster")
  expect tab.is_enabled("Print or save as PDF") and status(tab) == ["Ready to export"]
}

test "each Copy and each link has its own language's message" {
  tab = open_ready()
  tab.click("Text messages")
  tab.click("Copy: English")
  expect (tab.copied() else "").contains("Where:\nGate 4\nFor help, call +962 6 555 0123\n")
  expect (tab.attribute(css("#message-english a"), "href") else "").contains("Gate%204")
  expect (tab.attribute(css("#message-arabic a"), "href") else "").contains("%20%D9%A4")
  tab.click("Copy: Arabic")
  expect (tab.copied() else "").contains("\u{202d}+962 6 555 0123\u{202c}")
  expect tab.has_text(css("#message-arabic"), "البوابة ٤")
}

test "a link's message is the very one that Copy gives" {
  tab = open_tab("/")
  rewrite_gate(tab, "Gate 4 & #5, 100% + more?", "البوابة ٤ & #٥، ١٠٠% + المزيد؟")
  tab.click("Text messages")
  for (name, button) in [("english", "Copy: English"), ("arabic", "Copy: Arabic")] {
    tab.click(button)
    link = tab.attribute(css("#message-{name} a"), "href") else ""
    (start, query) = link.cut('?')
    expect start == "sms:" and url.find_param(query else "", "body") == tab.copied()
    expect (tab.copied() else "").contains("% + ")
  }
}

test "toasts cover no export, in either language of the page, on a laptop or a phone" {
  set_time_limit(120s)
  tab = open_ready()
  if each(false, true) { tab.click("عربي") }
  tab.resize(each(1280, 390), 800)
  tab.click(css("[role=tab]:nth-of-type(2)"))
  for language in ["arabic", "english", "arabic"] { tab.click(css("#message-{language} button")) }

  for preview in [2, 1] {
    tab.click(css("[role=tab]:nth-of-type({preview})"))
    toasts = tab.bounding_boxes(css(".toast"))
    expect toasts.size == 3
    bar = tab.bounding_box(css(".bar"))
    for toast in toasts {
      expect toast.y + toast.height <= bar.height
        or not toast.overlaps(tab.bounding_box(css(".output")))
    }
  }
}

test "the browser's own Print gets only the poster, which is stamped until it's ready" {
  tab = open_tab("/")
  tab.set_printing(true)
  expect tab.is_visible(css("#printout .stamp")) and not tab.is_visible(english_gate)
  tab.set_printing(false)
  rewrite_gate(tab, "Gate 4", "البوابة ٤")
  tab.set_printing(true)
  expect tab.has_text(css("#printout"), "Gate 4") and not tab.is_visible(css("#printout .stamp"))
}

test "a toast isn't printed, on paper that's as narrow as A4" {
  tab = open_ready()
  tab.click("Post version 1")
  tab.resize(794, 1123)
  expect tab.is_visible(css(".toast"))
  tab.set_printing(true)
  expect not tab.is_visible(css(".toast"))
}

test "the picture is a PNG in the shape of an A4 sheet" {
  tab = open_ready()
  tab.click("Download picture")
  expect becomes_true(10s, () => tab.downloads().size == 1)
  picture = tab.downloads()[0]
  expect picture.name == "Winter kit distribution.png" and picture.body[1..4] == "PNG".bytes
  expect picture.body.be32(16) == 2100 and picture.body.be32(20) == 2970
}

fn downloaded_picture(tab: BrowserTab) -> Picture {
  count = tab.downloads().size
  tab.click("Download picture")
  expect becomes_true(10s, () => tab.downloads().size > count)
  Picture.from_png(tab.downloads()[count].body)
}

// Where the things that the preview shows should be in the picture.
fn areas_of(tab: BrowserTab, selector: Str) -> List<Area> {
  paper = tab.bounding_box(css("#poster > rect:first-child"))
  scale = 2100.0 / paper.width
  tab.bounding_boxes(css("#poster {selector}")).map(box => Area {
    left: ((box.x - paper.x) * scale).to_int_clamped(0, 2100),
    top: ((box.y - paper.y) * scale).to_int_clamped(0, 2970),
    right: ((box.x + box.width - paper.x) * scale).to_int_clamped(0, 2100),
    bottom: ((box.y + box.height - paper.y) * scale).to_int_clamped(0, 2970),
  })
}

fn is_inside(inner: Area?, outer: Area) -> Bool {
  inner is some(it)
    and outer.left <= it.left
    and it.right <= outer.right
    and outer.top <= it.top
    and it.bottom <= outer.bottom
}

test "the picture has every word where the preview has it, in the chosen ink, and no stamp" {
  set_time_limit(120s)
  tab = open_tab("/")
  [stamp] = areas_of(tab, ".stamp") else panic("the first visit is a draft")
  rewrite_gate(tab, "Gate 4", "البوابة ٤")
  tab.click("Blue")
  picture = downloaded_picture(tab)
  expect picture.color_at(10, 10) == blue and picture.color_at(10, 2960) == blue

  for (fill, color) in [("white", white), ("currentColor", blue), ("#1b1b1b", black)] {
    words = "text[fill='{fill}'] tspan"
    are_inked = areas_of(tab, words).map(word => picture.count_in(word, it => it == color) > 40)
    expect are_inked.size >= 10

    // The space after a fact is a word of its own.
    expect are_inked == tab.texts(css("#poster {words}")).map(word => not word.is_blank())
  }

  // On a blue poster, only a draft's marks are orange.
  expect picture.count_in(stamp, it => it.red > it.blue + 30) == 0
}

test "a change shows in the picture just where it was made, with a phone's groups in order" {
  set_time_limit(120s)
  tab = open_tab("/")
  rewrite_gate(tab, "Call 079 555 0100", "اتصل ٠٧٩ ٥٥٥ ٠١٠٠")
  first = downloaded_picture(tab)
  tab.type(arabic_gate, "اتصل ٠٧٩ ٥٥٥ ٠١٠٧")
  tab.click("Confirm anyway: Address line 1")
  changed = downloaded_picture(tab).changes_from(first)
  [_, code, _, ending] = areas_of(tab, "[data-line='7'] .arabic tspan") else panic("four words")
  expect is_inside(changed, ending) and code.right < ending.left
}

test "the picture has the foot, and a label in each column, in black on white" {
  set_time_limit(120s)
  tab = steps.open_posted()
  rewrite_gate(tab, "Gate 6", "البوابة ٦")
  steps.post(tab, 2)
  picture = downloaded_picture(tab)
  (labels, foot) = (areas_of(tab, ".label text"), areas_of(tab, ".foot"))
  expect labels.size == 2 and foot.size == 4
  for area in labels + foot {
    expect [black, white].all(color => picture.count_in(area, it => it == color) > 200)
  }
}
