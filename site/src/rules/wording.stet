// What staff type is words, with the names of shared facts in braces. This fills the facts in.
import ./digits { Numerals }
import ./direction { cleaned, has_other_language, without_controls }
import ./facts { Fact }
import ./groups { is_wordless }
import ./language { Language }
import ./references { begins_reference, is_digit_or_hyphen, reference_starts, runs_into_reference }
import ./sentence { endings_size, prefix_start, split_at_phones }
import ./spans { Kind, Marks, Span }

// A mention holds its fact's position in the notice's list. What's `unknown` is a name that no fact
// has, with its braces, or a brace that has no partner.
pub type Part = words(Text) | mention(Size) | unknown(Text)

pub fn parse(text: Str, facts: [Fact]) -> List<Part> {
  claim result == parts_of(text, facts)

  // No brace passes for ordinary words, so a misspelled name can't reach a reader.
  claim every part in result {
    match part {
      :words(words) => not words.has('{') and not words.has('}')
      :mention(position) => position < facts.size
      :unknown(_) => true
    }
  }

  var parts = List<Part>(), rest = text
  while rest.bytes.find_where(is_brace) is some(start) {
    invariant parts + parts_of(rest, facts) == parts_of(text, facts)

    end = start + braced_size(rest[start..])
    parts.push(:words(rest[..start]))
    parts.push(look_up(rest[start..end], facts) else :unknown(rest[start..end]))
    rest = rest[end..]
  }

  parts.push(:words(rest))
  parts
}

// The rule, apart from the code: a name is whatever is between a { and a } with no other brace.
spec fn parts_of(text: Str, facts: [Fact]) -> [Part] {
  decreases text.size

  open = next_brace(text) else return [:words(text)]
  rest = text[open + 1..]
  if text[open] == '{' and next_brace(rest) is some(close) and rest[close] == '}' {
    part: Part = match facts.find_where(fact => fact.is_named(rest[..close])) {
      some(position) if Size.of(position) is some(fitting) => :mention(fitting)
      else => :unknown(text[open..open + close + 2])
    }

    [:words(text[..open]), part] + parts_of(rest[close + 1..], facts)
  } else {
    [:words(text[..open]), :unknown(text[open..open + 1])] + parts_of(rest, facts)
  }
}

spec fn next_brace(text: Str) -> Int? { text.bytes.find_where(byte => byte == '{' or byte == '}') }

fn is_brace(byte: u8) -> Bool { byte is '{' | '}' }

// `text` begins with a brace. Returns the size up to its partner, or 1 if it has none.
fn braced_size(text: Str) -> Int {
  next = 1 + (text.bytes[1..].find_where(is_brace) else return 1)
  if text[0] == '{' and text[next] == '}' { next + 1 } else { 1 }
}

fn look_up(braced: Str, facts: [Fact]) -> Part? {
  name = try (try braced.strip_prefix(`{`)).strip_suffix(`}`)
  :mention(try facts.find_where(fact => fact.is_named(name)))
}

pub fn mention_of(fact: Fact, language: Language) -> Text { "\{{fact.names.get(language)}}" }

// The text with a space in place of each mention, since a name such as "day 2" isn't a number.
pub fn typed_words(text: Str) -> Text {
  claim result
    == parts_of(text, [])
      .map(part => if part is :words(words) { words.bytes } else { " ".bytes })
      .join("")
  claim if not text.has('{') and not text.has('}') { result == text }

  parse(text, []).map(part => if part is :words(words) { words } else { " " }).join("")
}

pub fn fill(text: Str, language: Language, facts: [Fact], numerals: Numerals) -> List<Span> {
  spec parts = parts_of(text.trim(), facts)

  // The words are all there as they were typed, with each fact's value in its place.
  claim result.flat_map(span => utf8_chars(span.text))
    == parts.flat_map(part => filled_in(part, language, facts, numerals))

  // Every phone number is a span of its own, though a shared one takes in what's joined to it.
  claim every part in parts { has_phones_of(result, part, facts) }

  // Only a number is held left to right, since the marks would spell an Arabic word backward.
  claim every span in result {
    if span.kind.is_held or span.is_pinned() { is_wordless(span.text.char_list()) }
  }

  claim if language == :arabic or any char in text.char_list() { char is 'ء'..='ي' } {
    every at, span in result {
      span.is_pinned()
        == (span.kind.is_held
          and not is_part_of_word(result.map(it => it.text), at)
          and not is_marked_as_reference(span))
    }
  }

  // An Arabic name in an English sentence reverses a phone number too.
  is_mixed = language == :arabic or has_other_language(text, :english)
  var spans = List<Span>()
  for at, part in parse(text.trim(), facts) {
    invariant spans.flat_map(span => utf8_chars(span.text))
      == parts[..at].flat_map(it => filled_in(it, language, facts, numerals))
    invariant every done in parts[..at] { has_phones_of(spans, done, facts) }
    invariant every span in spans { is_only_number(span) }

    spans.append(spans_of(part, language, facts, numerals))
  }

  spans = with_figures_held(with_phones_whole(spans))
  prove every part in parts { has_phones_of(spans, part, facts) }
  if has_other_language(text, language) { spans = with_lists_and_references_apart(spans, language) }
  prove every part in parts { has_phones_of(spans, part, facts) }
  pieces = spans.map(span => span.text)
  pinned = List.filled_by(spans.size, at => if is_mixed {
    Span { ..spans[at], marks: marks_for(spans[at], pieces, at, language) }
  } else {
    spans[at]
  })

  proof flat_map_same(pinned, it => utf8_chars(it.text), spans, it => utf8_chars(it.text))
  pinned
}

// Chooses the marks for a span, which is `at` among the `pieces` of a line that has Arabic.
fn marks_for(span: Span, pieces: [Text], at: Int, language: Language) -> Marks {
  claim (result is :pinned | :pinned_to_latin)
    == (span.kind.is_held
      and not is_part_of_word(pieces, at)
      and not is_marked_as_reference(Span { ..span, marks: result }))

  begins_with_digit = span.text.bytes.first() is some('0'..='9')
  if span.kind == :words and not begins_with_digit { return :unmarked }

  (before, after) = (pieces[..at].join(""), pieces[at + 1..].join(""))

  // One mark is enough for a held number only if it's all a part of the reference.
  could_begin_reference =
    begins_with_digit and (not span.kind.is_held or span.text.bytes.all(is_digit_or_hyphen))
  if could_begin_reference and begins_reference(before, span.text + after, language) {
    return :set_off_as_latin
  }

  if span.kind.is_held {
    if is_part_of_word(pieces, at) { return :unmarked }
    return if runs_into_reference(before, span.text, after) { :pinned_to_latin } else { :pinned }
  }

  if span.kind != :words and has_other_language(before, language) { :set_off } else { :unmarked }
}

// Digits in 0 to 9 and the hyphens between them keep their order after a left-to-right mark.
spec fn is_marked_as_reference(span: Span) -> Bool {
  span.marks == :set_off_as_latin
    and every byte in span.text.bytes { byte is '0'..='9' | '-' | '_' }
}

// Gives each shared phone number the prefix and the endings that are typed beside it, as in
// "+962 {helpline}/4", since they have to be held in order with it.
fn with_phones_whole(spans: [Span]) -> List<Span> {
  claim result.flat_map(span => utf8_chars(span.text))
    == spans.flat_map(span => utf8_chars(span.text))
  claim result.size == spans.size and every at, span in spans { keeps_phone(span, result[at]) }

  var done = List<Span>(), last = copy (spans.first() else return [])
  for at in 1..spans.size {
    invariant done.size == at - 1 and keeps_phone(spans[at - 1], last)

    (left, right) = with_boundary_moved(last, spans[at])
    done.push(left)
    last = right
  }

  done.push(last)
  done
}

fn with_boundary_moved(left: Span, right: Span) -> (Span, Span) {
  claim utf8_chars(result.0.text) + utf8_chars(result.1.text)
    == utf8_chars(left.text) + utf8_chars(right.text)
  claim keeps_phone(left, result.0) and keeps_phone(right, result.1)

  (before, after) = (left.text.char_list(), right.text.char_list())
  if left.kind == :shared_phone and right.kind == :words {
    size = endings_size(before, after)
    (
      Span { ..left, text: left.text + Text.from_chars(after[..size]) },
      Span { ..right, text: Text.from_chars(after[size..]) },
    )
  } else if left.kind == :words and right.kind == :shared_phone {
    start = prefix_start(before, after)
    (
      Span { ..left, text: Text.from_chars(before[..start]) },
      Span { ..right, text: Text.from_chars(before[start..]) + right.text },
    )
  } else {
    (left, right)
  }
}

// No span has marks until the line's last step.
spec fn is_only_number(span: Span) -> Bool {
  span.marks == :unmarked and if span.kind.is_held { is_wordless(span.text.char_list()) }
}

spec fn keeps_phone(was: Span, now: Span) -> Bool {
  now == Span { ..was, text: now.text }
    and (if is_only_number(was) { is_only_number(now) })
    and if was.kind.is_held {
      if was.kind.is_shared { now.text.contains(was.text) } else { now.text == was.text }
    }
}

// Finds numbers such as 94 444, and the dashed dates of a range. This comes last, since they have
// to stand alone, and the 00 962 of "00 962 {helpline}" doesn't.
fn with_figures_held(spans: [Span]) -> List<Span> {
  claim result.flat_map(span => utf8_chars(span.text))
    == spans.flat_map(span => utf8_chars(span.text))
  claim every span in spans {
    if span.kind.is_held { result.has(span) }
  }

  claim if every span in spans { is_only_number(span) } {
    every span in result { is_only_number(span) }
  }

  var done = List<Span>()
  for span in spans {
    if span.kind != :words or not span.text.char_list().any(digits.is_digit) {
      done.push(span)
    } else {
      done.append(split_at_phones(span.text, with_figures: true))
    }
  }

  done
}

// Begins a new span at each reference such as 199-12C, and in English at each list such as
// 412 - 150, so that it can be set off from an Arabic word.
fn with_lists_and_references_apart(spans: [Span], language: Language) -> List<Span> {
  claim result.flat_map(span => utf8_chars(span.text))
    == spans.flat_map(span => utf8_chars(span.text))
  claim every span in spans {
    if span.kind.is_held { result.has(span) }
  }

  claim if every span in spans { is_only_number(span) } {
    every span in result { is_only_number(span) }
  }

  var done = List<Span>()
  for span in spans {
    if span.kind != :words {
      done.push(span)
    } else {
      done.append(cut_at_lists_and_references(span.text, language))
    }
  }

  done
}

fn cut_at_lists_and_references(words: Str, language: Language) -> List<Span> {
  claim result.flat_map(span => utf8_chars(span.text)) == utf8_chars(words)
  claim every span in result { not span.kind.is_held and span.marks == :unmarked }

  chars = words.char_list()
  lists: List<Int> = if language == :english { sentence.list_marks(chars) } else { [] }
  references = reference_starts(chars).filter(at => not lists.has(at))
  var spans = List<Span>(), start = 0, kind = Kind.words
  for mark in (lists + references).sorted() {
    invariant spans.flat_map(span => utf8_chars(span.text)) == utf8_chars(words)[..start]

    text = Text.from_chars(chars[start..mark])
    if direction.is_in_latin_word(text, "{chars[mark]}", "") { continue }
    spans.push(Span { text, kind })
    start = mark
    kind = if lists.has(mark) { :list_and_words } else { :words }
  }

  spans.push(Span { text: Text.from_chars(chars[start..]), kind })
  spans
}

fn is_part_of_word(pieces: [Text], at: Int) -> Bool {
  direction.is_in_latin_word(pieces[..at].join(""), pieces[at], pieces[at + 1..].join(""))
}

fn spans_of(part: Part, language: Language, facts: [Fact], numerals: Numerals) -> List<Span> {
  claim result.flat_map(span => utf8_chars(span.text)) == filled_in(part, language, facts, numerals)
  claim has_phones_of(result, part, facts)
  claim every span in result { is_only_number(span) }

  match part {
    :words(words) | :unknown(words) => typed_spans(words)
    :mention(position) => [fact_span(facts[position], language, numerals)]
  }
}

// The code points that a reader should get for a part. A fact with no value stays in its braces.
spec fn filled_in(part: Part, language: Language, facts: [Fact], numerals: Numerals) -> [Int] {
  match part {
    :words(words) | :unknown(words) => cleaned(words)
    :mention(position) => {
      fact = facts.get(position) else return []
      if fact.value() is some(value) {
        utf8_chars(value.spelled(language, numerals))
      } else {
        utf8_chars(mention_of(fact, language))
      }
    }
  }
}

spec fn has_phones_of(spans: [Span], part: Part, facts: [Fact]) -> Bool {
  match part {
    :words(words) | :unknown(words) => every typed in split_at_phones(without_controls(words)) {
      if typed.kind.is_held {
        any span in spans {
          span.kind.is_held and not span.kind.is_shared and span.text == typed.text
        }
      }
    }
    :mention(position) => if facts.get(position)?.value() is some(:phone(number)) {
      any span in spans { span.kind.is_held and span.text.contains(number) }
    }
  }
}

pub fn finished(text: Str, language: Language, facts: [Fact], numerals: Numerals) -> Text {
  spec filled = fill(text, language, facts, numerals)
  claim result == filled.flat_map(span => span.written(language))

  // Nobody who reads Arabic is given a shared phone number with nothing to hold it in order, or
  // with a word between its marks.
  claim every position, fact in facts {
    if language == :arabic
        and mentions(text, facts, position)
        and fact.value() is some(:phone(number)) {
      any at, span in filled {
        span.text.contains(number)
          and is_wordless(span.text.char_list())
          and result.contains(span.written(language))
          and (span.is_pinned()
            or is_marked_as_reference(span)
            or is_part_of_word(filled.map(it => it.text), at))
      }
    }
  }

  proof trimming_keeps_mentions(text, facts)
  spans = fill(text, language, facts, numerals)
  var whole = ""
  for at, span in spans {
    invariant whole == spans[..at].flat_map(it => it.written(language))
    invariant every i in 0..at { whole.contains(spans[i].written(language)) }

    whole.add(span.marked(language))
  }

  prove every position, fact in facts {
    if mentions(text, facts, position) and fact.value() is some(:phone(number)) {
      any span in spans { span.kind.is_held and span.text.contains(number) }
    }
  }

  whole
}

fn typed_spans(words: Str) -> List<Span> {
  claim result.flat_map(span => utf8_chars(span.text)) == cleaned(words)

  split_at_phones(without_controls(words))
}

fn fact_span(fact: Fact, language: Language, numerals: Numerals) -> Span {
  claim if fact.value() is some(value) { result.text == value.spelled(language, numerals) }
  claim result.kind.is_shared == (fact.value() is not none)
  claim result.kind.is_held == (fact.value() is some(:phone(_)))
  claim is_only_number(result)

  value = fact.value() else return Span { text: mention_of(fact, language) }
  kind: Kind = if fact.kind == :phone { :shared_phone } else { :date_or_time }
  Span { text: value.spelled(language, numerals), kind }
}

spec fn mentions(text: Str, facts: [Fact], position: Int) -> Bool {
  any part in parts_of(text, facts) { part is :mention(it) and it == position }
}

// A line is checked as it was typed, and filled in without the spaces at its ends.
pub proof fn trimming_keeps_mentions(text: Str, facts: [Fact]) {
  claim every position in 0..facts.size {
    mentions(text.trim(), facts, position) == mentions(text, facts, position)
  }

  start = text.size - text.trim_start().size
  end = start + text.trim().size
  prove text.trim() == text[start..end]
  prove every position in 0..facts.size {
    mentions(text[start..end], facts, position) == mentions(text, facts, position)
  } by {
    plain_start(text, start, facts, position)
    plain_end(text[start..], end - start, facts, position)
  }
}

proof fn plain_start(text: Str, start: Int, facts: [Fact], position: Int) {
  require 0 <= start <= text.size
    and text.is_boundary(start)
    and every at in 0..start { text[at] <= ' ' }
  claim mentions(text[start..], facts, position) == mentions(text, facts, position)
}

proof fn plain_end(text: Str, end: Int, facts: [Fact], position: Int) {
  require 0 <= end <= text.size
    and text.is_boundary(end)
    and every at in end..text.size { text[at] <= ' ' }
  claim mentions(text[..end], facts, position) == mentions(text, facts, position)
  decreases text.size

  open = next_brace(text) else return
  prove next_brace(text[..end]) == open
  rest = text[open + 1..]
  prove next_brace(text[..end][open + 1..]) == next_brace(rest)
  plain_end(rest, end - open - 1, facts, position)
  if next_brace(rest) is some(close) {
    plain_end(rest[close + 1..], end - open - close - 2, facts, position)
  }
}
