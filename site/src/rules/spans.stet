// A finished line is a list of spans. A span's kind says how it's treated, and its marks keep it in
// order beside the other language.
import ./direction { after_phone, before_phone }
import ./language { Language }

// What's said under an Arabic field about a number that's typed in it. A plain note shows the
// order that readers will see, and the advice is to write a range with إلى.
pub type Note = no_note | plain | with_advice

// - What `is_shared` is the value of a fact.
// - What `is_held` has to read from left to right, even in Arabic.
// - What `is_dialed` may be keyed into a phone. Its zeros all count when the two languages are
//   compared, and an English message marks its line if that has no letter.
//
// A number that may or may not be a phone number is held, since that mistake does less harm, but it
// isn't made to stand out.
pub table Kind    | is_shared: Bool | is_held: Bool | is_dialed: Bool | is_bold: Bool | note: Note {
  words           | false           | false         | false           | false         | :no_note
  // Words that begin with a list or a range, such as "412 - 150 families".
  list_and_words  | false           | false         | false           | false         | :no_note
  date_or_time    | true            | false         | false           | true          | :no_note
  shared_phone    | true            | true          | true            | true          | :no_note
  // 079 555 0123
  typed_phone     | false           | true          | true            | true          | :plain
  // 751-1000
  phone_or_range  | false           | true          | true            | false         | :with_advice
  // 12 500
  phone_or_amount | false           | true          | true            | false         | :plain
  // 12-1-2027, by itself
  dashed_date     | false           | true          | false           | true          | :plain
  // Either end of 12-1-2027 - 14-1-2027
  date_in_range   | false           | true          | false           | false         | :no_note
}

// Whether the poster keeps it on one line.
pub fn Kind.stays_whole(self) -> Bool { @is_shared or @is_held }

// The invisible characters around a span.
pub type Marks =
  | unmarked
  // It's held left to right, between marks of the line's own direction.
  | pinned
  // The same, between left-to-right marks, since its digits run into a Latin word.
  | pinned_to_latin
  // A mark of the line's own direction keeps it from joining an earlier word of the other language.
  | set_off
  // A left-to-right mark keeps its digits with the Latin letters after them, as in 199-12C01234.
  | set_off_as_latin

pub data Span { text: Text, kind: Kind = :words, marks: Marks = :unmarked }

pub fn Span.is_pinned(self) -> Bool { @marks is :pinned | :pinned_to_latin }

// The text as the poster and the messages both show it.
pub fn Span.marked(self, language: Language) -> Text {
  claim result == @written(language)

  match @marks {
    :unmarked => @text
    :pinned => before_phone(language) + @text + after_phone(language)
    :pinned_to_latin => before_phone(:english) + @text + after_phone(:english)
    :set_off => direction.mark(language) + @text
    :set_off_as_latin => direction.mark(:english) + @text
  }
}

// The same, apart from the code, with each character spelled out.
pub spec fn Span.written(self, language: Language) -> [u8] {
  match (@marks, language) {
    (:unmarked, _) => @text
    (:set_off, :english) | (:set_off_as_latin, _) => "\u{200e}{@text}"
    (:set_off, :arabic) => "\u{200f}{@text}"
    (:pinned, :english) | (:pinned_to_latin, _) => "\u{200e}\u{202d}{@text}\u{202c}\u{200e}"
    (:pinned, :arabic) => "\u{200f}\u{202d}{@text}\u{202c}\u{200f}"
  }
}
