// Finds the numbers in the words of a line, and says what each of them is.
import unicode
import ./dialing { as_dialed, has_prefix, is_international }
import ./direction { is_right_to_left }
import ./figures { is_dashed_date, is_spaced_amount }
import ./groups { can_be_in_number, is_dash, is_space, is_wordless }
import ./lists { list_size, numbers_to_set_off }
import ./phones { find_phones, first_piece, plain_phone_at }
import ./prepared { prepare }
import ./ranges { dashed_range_ends, is_whole_number_range }
import ./spans { Kind, Span }

// Cuts a sentence into its phone numbers and the words around them. `with_figures` takes in short
// ones such as 94 444, which look just like 12 500, and the dates of 12-1-2027 - 14-1-2027.
pub fn split_at_phones(sentence: Str, with_figures: Bool = false) -> List<Span> {
  // No character is lost, added or moved.
  claim result.flat_map(span => utf8_chars(span.text)) == utf8_chars(sentence)
  claim every span in result {
    if span.kind.is_held { is_wordless(span.text.char_list()) }
  }

  claim every span in result { not span.kind.is_shared and span.marks == :unmarked }

  // A plain phone number that stands between words is found whole. A dash that ends a Jordanian
  // number counts as a word, and so does a range of times or dates. Only tests cover a sentence
  // that has an invisible character.
  spec spaced = sentence.char_list().map(char => if is_space(char) { ' ' } else { char })
  spec is_all_visible = every char in sentence.char_list() {
    not unicode.is_default_ignorable(char)
  }

  claim every start in 0..spaced.size {
    if is_all_visible
        and plain_phone_at(prepare(spaced, :ends_marked).searched, start) is some(size) {
      has_phone(result, sentence, start, size)
    }
  }

  chars = sentence.char_list()
  places = visible_places(chars)
  visible = places.map(at => if is_space(chars[at]) { ' ' } else { chars[at] })
  prove if is_all_visible { places == range_list(0, chars.size) and visible == spaced }
  text = prepare(visible, :ends_marked)

  var pieces = List<Span>(), done = 0
  dialed = find_phones(text.searched, with_amounts: with_figures)
  dates: List<(Int, Int)> = if with_figures {
    dashed_range_ends(text.dashed, text.ranges)
  } else {
    []
  }

  found = (dialed + dates).sorted()
  for count, (at, size) in found {
    invariant 0 <= done <= chars.size
    invariant pieces.flat_map(span => utf8_chars(span.text)) == utf8_chars(sentence)[..done]
    invariant every it in pieces { not it.kind.is_shared and it.marks == :unmarked }
    invariant every it in pieces {
      if it.kind.is_held { is_wordless(it.text.char_list()) }
    }

    invariant if is_all_visible {
      every it in found[..count] { has_phone(pieces, sentence, it.0, it.1) }
    }

    (start, end) = (places[at], places[at + size - 1] + 1)
    prove every i in at..at + size { can_be_in_number(chars[places[i]]) }
    proof only_invisibles_between(chars, places, at, size)
    kind = if dates.has((at, size)) {
      Kind.date_in_range
    } else {
      kind_of(chars[start..end], text.dashed[at..at + size])
    }

    pieces.push(Span { text: Text.from_chars(chars[done..start]) })
    pieces.push(Span { text: Text.from_chars(chars[start..end]), kind })
    prove utf8_chars(pieces[pieces.size - 1].text) == utf8_chars(sentence)[start..end]
    done = end
  }

  pieces.push(Span { text: Text.from_chars(chars[done..]) })
  proof filter_flat_map(pieces, it => not it.text.is_empty(), it => utf8_chars(it.text))
  kept = pieces.filter(span => not span.text.is_empty())
  prove every it in pieces { utf8_chars(it.text).size == 0 or kept.has(it) }
  prove if is_all_visible {
    every it in found { has_phone(kept, sentence, it.0, it.1) }
  }

  kept
}

// A number is found by how it looks, and pasted text can have invisible characters anywhere.
fn visible_places(chars: [Char]) -> List<Int> {
  List.filled_by(chars.size, at => at).filter(at => not unicode.is_default_ignorable(chars[at]))
}

// Says what a number that has been found could be. `seen` is how it looks.
fn kind_of(typed: [Char], seen: [Char]) -> Kind {
  claim result.is_held and not result.is_shared

  if is_whole_number_range(seen) { return :phone_or_range }
  if is_spaced_amount(seen) { return :phone_or_amount }
  if is_dashed_date(typed) { :dashed_date } else { :typed_phone }
}

// Where a country's or an area's prefix begins, in the words before a shared phone number. With no
// prefix, that's at their end. An invisible character parts a prefix from its number.
pub fn prefix_start(words: [Char], number: [Char]) -> Int {
  claim 0 <= result <= words.size and is_wordless(words[result..])

  // A shared number is never cut, so a dash inside it mustn't make its last part pass for another.
  text = prepare(words + number, :ends_unmarked)
  (start, size) = find_phones(text.searched).last() else return words.size
  if not start < words.size < start + size { return words.size }
  prefix = words[start..]
  is_for_country =
    is_international(prefix) or as_dialed(prefix).strip_prefix("00")?.size is some(1..)
  if is_for_country or (has_prefix(prefix) and not has_prefix(number)) { start } else { words.size }
}

// How many characters of the words after a shared phone number are its other endings, such as /4.
// They stop at an invisible character.
pub fn endings_size(number: [Char], words: [Char]) -> Int {
  claim 0 <= result <= words.size and is_wordless(words[..result])

  if words.first() is not some(mark) or not (mark is '/' | '_' or is_dash(mark)) { return 0 }
  text = prepare(number + words, :ends_marked)
  max(first_piece(text.searched).0 - number.size, 0)
}

// Where a mark has to go for each list or figure range to run from the left after an Arabic word:
// before its first number, and before any that follows one in Eastern digits.
pub fn list_marks(words: [Char]) -> List<Int> {
  places = visible_places(words)

  // The phone numbers have already been cut out of these words, so there's none to end.
  text = prepare(places.map(at => words[at]), :ends_unmarked)
  var marks = List<Int>(), at = 0
  for range in text.ranges {
    marks.push(places[range.start])
    if text.dashed[range.start..range.first_end].any(is_right_to_left) {
      marks.push(places[range.second])
    }
  }

  while at < text.searched.size {
    piece = text.searched[at..at + first_piece(text.searched[at..]).0]
    if list_size(piece) is not none {
      for start in numbers_to_set_off(piece) { marks.push(places[at + start]) }
    }

    at += piece.size
  }

  marks.sorted()
}

// The rest is for the claims alone.

spec fn has_phone(pieces: [Span], sentence: Str, start: Int, size: Int) -> Bool {
  code_points = utf8_chars(sentence)
  0 <= start < start + size <= code_points.size and any it in pieces {
    it.kind.is_held and utf8_chars(it.text) == code_points[start..start + size]
  }
}

proof fn only_invisibles_between(chars: [Char], places: [Int], at: Int, size: Int) {
  require 0 <= at < at + size <= places.size
  require every i in 0..places.size { 0 <= places[i] < chars.size }
  require every j in 0..places.size {
    every i in 0..j { places[i] < places[j] }
  }

  require every i in 0..chars.size { unicode.is_default_ignorable(chars[i]) or places.has(i) }
  require every i in at..at + size { can_be_in_number(chars[places[i]]) }
  claim is_wordless(chars[places[at]..places[at + size - 1] + 1])
}
