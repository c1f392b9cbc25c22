// Steps and questions that the page tests share.
import test_tabs { BrowserTab, css, open_tab }
import ./rules/direction { without_controls }
import ./rules/language { Language }

// The id and the fields of the example's line about the gate.
pub const gate = 7
pub const english_gate = "Address line 1 in English"
pub const arabic_gate = "Address line 1 in Arabic"

// Opens the example, and brings its one stale line up to date.
pub fn open_ready() -> BrowserTab {
  tab = open_tab("/")
  rewrite_gate(tab, "Gate 4", "البوابة ٤")
  tab
}

pub fn rewrite_gate(tab: BrowserTab, english: Str, arabic: Str) {
  tab.type(english_gate, english)
  tab.type(arabic_gate, arabic)
  tab.click("Confirm: Address line 1")
}

pub fn flags(tab: BrowserTab, id: Int) -> List<Text> {
  tab.texts(css("#flags-{id} :is(.flag, .question p)"))
}

pub fn status(tab: BrowserTab) -> List<Text> { tab.texts(css(".readiness p > *")) }

pub fn is_draft(tab: BrowserTab) -> Bool { tab.is_visible(css("#poster .stamp")) }

pub fn on_poster(tab: BrowserTab, id: Int, language: Language) -> Text {
  without_controls(tab.texts(css("#poster [data-line='{id}'] .{language.name} text")).join(" "))
}
