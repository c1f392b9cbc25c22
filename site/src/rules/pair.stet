// A pair is one line of a notice in both languages. It remembers the wording that was last
// confirmed, so there's no "stale" flag for a handler to forget to set.
import json { Json }
import unicode
import ./language { Both, Language, texts }

pub type Pair {
  pub readonly id: Int,
  pub readonly text: Both<Text>,
  pub readonly confirmed: Both<Text>,
  // There's one for both languages, so a line is sent in both or in neither.
  pub is_poster_only: Bool = false,
}

pub Pair is Json

pub fn Pair.new(id: Int) -> Pair { Pair { id, text: texts("", ""), confirmed: texts("", "") } }

// For the wording that comes with the page, which nobody has to check.
pub fn Pair.ready_made(id: Int, text: Both<Text>) -> Pair { Pair { id, text, confirmed: text } }

// A translation is stale if its counterpart has changed since the two were last confirmed.
pub fn Pair.is_stale_in(self, language: Language) -> Bool {
  claim result == match language {
    :english => @text.arabic != @confirmed.arabic
    :arabic => @text.english != @confirmed.english
  }

  @text.get(language.other()) != @confirmed.get(language.other())
}

pub fn Pair.is_stale(self) -> Bool { @is_stale_in(:english) or @is_stale_in(:arabic) }

// Whether a reader would see nothing on this side.
pub fn Pair.is_blank_in(self, language: Language) -> Bool {
  spec chars = (if language == :english { @text.english } else { @text.arabic }).char_list()
  claim if any char in chars { is_plainly_visible(char) } { not result }
  claim if every char in chars { is_plainly_invisible(char) } { result }

  @text.get(language).char_list().all(shows_nothing)
}

pub fn shows_nothing(char: Char) -> Bool {
  is_control = char is '\u{0}'..='\u{1f}' | '\u{7f}'..='\u{9f}'
  is_control or char.is_space() or unicode.is_default_ignorable(char)
}

// ASCII's letters, digits and signs, and Arabic's.
spec fn is_plainly_visible(char: Char) -> Bool { char is '!'..='~' | '\u{61f}'..='\u{6ff}' }

// Spaces and controls, a soft hyphen, and the joiners and direction marks of pasted Arabic.
spec fn is_plainly_invisible(char: Char) -> Bool {
  char is '\u{0}'..=' ' | '\u{7f}'..='\u{a0}' | '\u{ad}' | '\u{61c}' | '\u{feff}'
    or char is '\u{2000}'..='\u{200f}' | '\u{2028}'..='\u{202f}' | '\u{205f}'..='\u{206f}'
}

pub fn Pair.is_blank(self) -> Bool { @is_blank_in(:english) and @is_blank_in(:arabic) }

pub fn Pair.is_one_sided(self) -> Bool { @is_blank_in(:english) != @is_blank_in(:arabic) }

pub fn Pair.write(edit self, language: Language, text: Str) {
  claim @text.get(language) == text
  claim @text.get(language.other()) == (old self).text.get(language.other())
  claim @id == old @id and @confirmed == old @confirmed and @is_poster_only == old @is_poster_only

  // An edit makes the other language stale, unless it puts back the very words that were confirmed.
  claim @is_stale_in(language.other()) == (text != (old self).confirmed.get(language))

  // Retyping a stale translation isn't the same as confirming it.
  claim @is_stale_in(language) == (old self).is_stale_in(language)

  @text.set(language, text)
}

// `seen` is the wording that the person read, which another tab may have changed since.
pub fn Pair.confirm(edit self, seen: Both<Text>) {
  claim @id == old @id and @text == old @text and @is_poster_only == old @is_poster_only
  claim if seen == @text and not @is_one_sided() {
    not @is_stale()
  } else {
    identical(self, old self)
  }

  if seen == @text and not @is_one_sided() { @confirmed = seen }
}
