// What staff type is words, with the names of shared facts in braces. This fills the facts in.
import ./digits { Numerals }
import ./direction { after_phone, before_phone, is_right_to_left, without_controls }
import ./facts { Fact }
import ./language { Language }
import ./phones { split_at_phones }

// A mention holds its fact's position in the notice's list. What's `unknown` is a name that no fact
// has, with its braces, or a brace that has no partner.
pub type Part = words(Text) | mention(Size) | unknown(Text)

pub fn parse(text: Str, facts: [Fact]) -> List<Part> {
  claim result == parts_of(text, facts)

  // No brace passes for ordinary words, so a misspelled name can't reach a reader.
  claim every part in result {
    match part {
      :words(words) => not words.has('{') and not words.has('}')
      :mention(position) => position < facts.size
      :unknown(_) => true
    }
  }

  var parts = List<Part>(), rest = text
  while rest.bytes.find_where(is_brace) is some(start) {
    invariant parts + parts_of(rest, facts) == parts_of(text, facts)

    end = start + braced_size(rest[start..])
    parts.push(:words(rest[..start]))
    parts.push(look_up(rest[start..end], facts) else :unknown(rest[start..end]))
    rest = rest[end..]
  }

  parts.push(:words(rest))
  parts
}

// The rule, apart from the code: a name is whatever is between a { and a } with no other brace.
spec fn parts_of(text: Str, facts: [Fact]) -> [Part] {
  decreases text.size

  open = next_brace(text) else return [:words(text)]
  rest = text[open + 1..]
  if text[open] == '{' and next_brace(rest) is some(close) and rest[close] == '}' {
    part: Part = match facts.find_where(fact => fact.is_named(rest[..close])) {
      some(position) if Size.of(position) is some(fitting) => :mention(fitting)
      else => :unknown(text[open..open + close + 2])
    }

    [:words(text[..open]), part] + parts_of(rest[close + 1..], facts)
  } else {
    [:words(text[..open]), :unknown(text[open..open + 1])] + parts_of(rest, facts)
  }
}

spec fn next_brace(text: Str) -> Int? { text.bytes.find_where(byte => byte == '{' or byte == '}') }

fn is_brace(byte: u8) -> Bool { byte is '{' | '}' }

// `text` begins with a brace. Returns the size up to its partner, or 1 if it has none.
fn braced_size(text: Str) -> Int {
  next = 1 + (text.bytes[1..].find_where(is_brace) else return 1)
  if text[0] == '{' and text[next] == '}' { next + 1 } else { 1 }
}

fn look_up(braced: Str, facts: [Fact]) -> Part? {
  name = try (try braced.strip_prefix(`{`)).strip_suffix(`}`)
  :mention(try facts.find_where(fact => fact.is_named(name)))
}

pub fn mention_of(fact: Fact, language: Language) -> Text { "\{{fact.names.get(language)}}" }

// The text with a space in place of each mention, since a name such as "day 2" isn't a number.
pub fn typed_words(text: Str) -> Text {
  claim result
    == parts_of(text, [])
      .map(part => if part is :words(words) { words.bytes } else { " ".bytes })
      .join("")
  claim if not text.has('{') and not text.has('}') { result == text }

  parse(text, []).map(part => if part is :words(words) { words } else { " " }).join("")
}

// A piece of finished text. One that `is_pinned` is a phone number whose order has to be held.
pub data Span {
  text: Text,
  is_fact: Bool = false,
  is_phone: Bool = false,
  could_be_range: Bool = false,
  is_pinned: Bool = false,
}

// The text as the poster and the messages both show it.
pub fn Span.marked(self, language: Language) -> Text {
  claim result == @written(language)

  if @is_pinned { before_phone(language) + @text + after_phone(language) } else { @text }
}

// An override holds a pinned number left to right, between marks of the language's own direction.
pub spec fn Span.written(self, language: Language) -> [u8] {
  match (@is_pinned, language) {
    (false, _) => @text
    (true, :english) => "\u{200e}\u{202d}{@text}\u{202c}\u{200e}"
    (true, :arabic) => "\u{200f}\u{202d}{@text}\u{202c}\u{200f}"
  }
}

pub fn fill(text: Str, language: Language, facts: [Fact], numerals: Numerals) -> List<Span> {
  claim if language == :arabic {
    every span in result { span.is_pinned == span.is_phone }
  }

  // An Arabic name in an English sentence reverses a phone number too.
  is_mixed = language == :arabic or text.char_list().any(is_right_to_left)
  parse(text.trim(), facts)
    .flat_map(part => match part {
      :words(words) | :unknown(words) => typed_spans(words)
      :mention(position) => [fact_span(facts[position], language, numerals)]
    })
    .map(span => Span { ..span, is_pinned: span.is_phone and is_mixed })
}

pub fn finished(text: Str, language: Language, facts: [Fact], numerals: Numerals) -> Text {
  fill(text, language, facts, numerals).map(span => span.marked(language)).join("")
}

fn typed_spans(words: Str) -> List<Span> {
  split_at_phones(without_controls(words))
    .map(it => Span { text: it.text, is_phone: it.is_phone, could_be_range: it.could_be_range })
}

fn fact_span(fact: Fact, language: Language, numerals: Numerals) -> Span {
  claim if fact.value() is some(value) { result.text == value.spelled(language, numerals) }
  claim result.is_phone == (fact.value() is some(:phone(_)))

  value = fact.value() else return Span { text: mention_of(fact, language) }
  Span { text: value.spelled(language, numerals), is_fact: true, is_phone: fact.kind == :phone }
}
