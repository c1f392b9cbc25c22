// Steps and questions that the page tests share.
import test_tabs { BrowserTab, css, open_tab, wait }
import url
import ./rules/direction { without_controls }
import ./rules/language { Language }

// The id and the fields of the example's line about the gate.
pub const gate = 7
pub const english_gate = "Address line 1 in English"
pub const arabic_gate = "Address line 1 in Arabic"

// Opens the example, and brings its one stale line up to date.
pub fn open_ready() -> BrowserTab {
  tab = open_tab("/")
  rewrite_gate(tab, "Gate 4", "البوابة ٤")
  tab
}

// The clock for the tests of versions, which starts at 09:00 UTC on 8 January 2027.
pub const january_8 = 1_799_398_800_000

// Opens the example, and gives it a date of 12 January and gate 4 in Arabic too.
pub fn open_january() -> BrowserTab {
  tab = open_tab("/")
  tab.type("Value of date", "2027-01-12")
  tab.type(arabic_gate, "المركز المجتمعي في المفرق، البوابة ٤")
  tab.click("Confirm: Address line 1")
  tab
}

pub fn open_posted() -> BrowserTab {
  tab = open_january()
  post(tab, 1)
  tab
}

pub fn flip(tab: BrowserTab, lines: [Str]) {
  for line in lines { tab.click("Poster only: {line}") }
}

pub fn post(tab: BrowserTab, number: Int) {
  tab.click("Post version {number}")
  expect tab.is_disabled("Post version {number + 1}")
}

// Whether the exports are on. They have to be all on or all off.
pub fn can_export(tab: BrowserTab) -> Bool {
  tab.click("Text messages")
  var are_on = ["Copy: English", "Copy: Arabic"].map(button => tab.is_enabled(button))
  are_on.push(tab.count("Open in Messages") > 0)
  tab.click("Poster")
  are_on += [
    tab.is_enabled("Print or save as PDF"),
    tab.is_enabled("Download picture"),
    not is_draft(tab),
  ]
  expect are_on.all(it => it == are_on[0])
  are_on[0]
}

pub fn rewrite_gate(tab: BrowserTab, english: Str, arabic: Str) {
  tab.type(english_gate, english)
  tab.type(arabic_gate, arabic)
  tab.click("Confirm: Address line 1")
}

pub fn flags(tab: BrowserTab, id: Int) -> List<Text> {
  tab.texts(css("#flags-{id} :is(.flag, .question p)"))
}

// The ids of the lines that are labelled, which has to be in both columns.
pub fn labelled(tab: BrowserTab, drawing: Str = "#poster") -> List<Int> {
  ids = List.filled_by(15, id => id).filter(id => {
    labels = tab.texts(css("{drawing} [data-line='{id}'] .label"))
    expect labels == [] or labels == ["Changed", "تغيير"]
    labels != []
  })

  expect tab.count(css("{drawing} .label")) == 2 * ids.size
  ids
}

pub fn status(tab: BrowserTab) -> List<Text> { tab.texts(css(".readiness p > *")) }

pub fn is_draft(tab: BrowserTab) -> Bool { tab.is_visible(css("#poster .stamp")) }

pub fn on_poster(tab: BrowserTab, id: Int, language: Language) -> Text {
  without_controls(tab.texts(css("#poster [data-line='{id}'] .{language.name} text")).join(" "))
}

// Chooses an item of the menu at the top.
pub fn choose(tab: BrowserTab, item: Str) {
  tab.click("Notices menu")
  tab.click(item)
}

pub fn open_file(tab: BrowserTab, contents: [u8]) {
  tab.add_file("draft.json", "application/json", contents)
  tab.type(css("input[type=file]"), "draft.json")
  wait(1s)
}

// Moves a block or a line by the keyboard. Space drops it, and Escape calls the move off.
pub fn move_up(tab: BrowserTab, name: Str, last_key: Str = "space") {
  tab.press_in("Move {name}", "space")
  for key in ["up", last_key] { tab.press(key) }
}

pub fn full_message(tab: BrowserTab, language: Language) -> Text {
  copied_from(tab, "Text messages", language)
}

// Returns its paragraphs.
pub fn correction(tab: BrowserTab, language: Language) -> List<Text> {
  copied_from(tab, "Correction", language).split_text("\n\n").list().map(it => "{it}")
}

// What Copy gives, which the preview and the link have to have too. It then goes back to the
// preview that was showing.
fn copied_from(tab: BrowserTab, preview: Str, language: Language) -> Text {
  showing = tab.texts(css("[role=tab][aria-selected=true]"))[0]
  if showing != preview { tab.click(preview) }

  card = "#message-{language.name}"
  label = if language == :english { "Copy: English" } else { "Copy: Arabic" }
  expect tab.name_of(css("{card} button")) == label
  tab.click(label)
  text = tab.copied() else ""
  link = tab.attribute(css("{card} a"), "href") else ""
  expect url.find_param(link.cut('?').1 else "", "body") == tab.copied()
  expect tab.texts(css("{card} p")).join("").words().list() == text.words().list()

  if showing != preview { tab.click(showing) }
  text
}

// The words of a line of the poster, in the order that they're seen from left to right.
pub fn left_to_right(
  tab: BrowserTab,
  id: Int,
  language: Language = :arabic,
  from_last: Int = 0,
) -> Text {
  words =
    css("#poster [data-line='{id}'] .{language.name} text:nth-last-child({from_last + 1}) tspan")
  (shown, boxes) = (tab.texts(words), tab.bounding_boxes(words))

  // A word's box takes in the space after it, which may be drawn beyond another word.
  starts = boxes.map(box => if language == :arabic { box.x + box.width } else { box.x })
  order = List.filled_by(shown.size, at => at).sorted_by(at => starts[at])
  order.map(at => without_controls(shown[at])).join(" ")
}

pub fn english_cost(tab: BrowserTab) -> Text { tab.texts(css("#message-english small")).join("") }
