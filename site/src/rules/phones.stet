// Reads a phone number from its own field, and finds those that are typed into a sentence.
import unicode
import ./digits { is_digit, western }
import ./direction { is_right_to_left }
import ./spans { Kind, Span }

// Emergency numbers have three digits, and international ones have at most fifteen.
const fewest_digits = 3
const most_digits = 15

// In a sentence, anything shorter than a hotline such as 117 117 may be ordinary numbers.
const fewest_digits_in_a_sentence = 6

const jordan = "962"
const digits_in_a_landline = 9
const digits_in_a_mobile = 10
const fewest_digits_abroad = 8

// Returns the number as it's grouped, in the digits of a keypad, or none if it isn't one.
pub fn read_phone(typed: Str) -> List<Char>? {
  // No digit is lost, added or moved.
  claim if result is some(phone) {
    phone.filter(is_keypad_digit) == typed.char_list().map(western).filter(is_keypad_digit)
  }

  // Nor is the plus that makes it an international number.
  claim if result is some(phone) { phone.has('+') == typed.char_list().map(western).has('+') }
  claim if result is some(phone) { is_wordless(phone) }

  chars = typed.char_list().map(western)
  var phone = List<Char>()
  for at, char in chars {
    invariant phone.filter(is_keypad_digit) == chars[..at].filter(is_keypad_digit)
    invariant phone.has('+') == chars[..at].has('+')

    if is_keypad_digit(char) or char is '(' | ')' or (char == '+' and phone.all(it => it == '(')) {
      phone.push(char)
    } else if is_dash(char) or is_underscore_for_dash(chars, at) {
      phone.push('-')
    } else if is_space(char) {
      if phone.last() is some(last) and last != ' ' { phone.push(' ') }
    } else if not unicode.is_default_ignorable(char) {
      return none
    }
  }

  if fewest_digits <= phone.count(is_keypad_digit) <= most_digits { phone } else { none }
}

// Whether a number that has a 0, a plus or 00 in front has too few or too many digits to dial.
pub fn is_miscounted(phone: Str) -> Bool {
  dialed = as_dialed(phone.char_list())
  if foreign_number(dialed) is some(number) { return number.size < fewest_digits_abroad }
  not dialed.starts_with(jordan) and without_prefix(dialed) is some(number) and not is_full(number)
}

// Whether it has a 0 or Jordan's code, and then just the digits of a Jordanian number.
fn is_whole_jordanian(run: [Char]) -> Bool {
  dialed = as_dialed(run)
  foreign_number(dialed) is none and without_prefix(dialed) is some(number) and is_full(number)
}

fn as_dialed(run: [Char]) -> Text {
  in_western(run.filter(char => char == '+' or is_digit(char)))
}

// Takes the plus or the 00 off another country's number.
fn foreign_number(dialed: Str) -> Str? {
  number = try (dialed.strip_prefix("+") else dialed.strip_prefix("00"))
  if number.starts_with(jordan) { none } else { number }
}

// After its prefix, a mobile number has nine digits, and Jordan's others have eight.
fn is_full(number: Str) -> Bool {
  number.size == if number.starts_with("7") { 9 } else { 8 }
}

// Cuts a sentence into its phone numbers and the words around them. `with_figures` takes in short
// ones such as 94 444, which look just like 12 500, and the dates of 12-1-2027 - 14-1-2027.
pub fn split_at_phones(sentence: Str, with_figures: Bool = false) -> List<Span> {
  // No character is lost, added or moved.
  claim result.flat_map(span => utf8_chars(span.text)) == utf8_chars(sentence)
  claim every span in result {
    if span.kind.is_held { is_wordless(span.text.char_list()) }
  }

  claim every span in result { not span.kind.is_shared and span.marks == :unmarked }

  // A plain phone number that stands between words is found whole. A dash that ends a Jordanian
  // number counts as a word, and so does a range of times or dates. Only tests cover a sentence
  // that has an invisible character.
  spec spaced = sentence.char_list().map(char => if is_space(char) { ' ' } else { char })
  spec is_all_visible = every char in sentence.char_list() {
    not unicode.is_default_ignorable(char)
  }

  claim every start in 0..spaced.size {
    if is_all_visible
        and plain_phone_at(with_ends_marked(without_ranges(with_dashes(spaced))), start)
          is some(size) {
      has_phone(result, sentence, start, size)
    }
  }

  chars = sentence.char_list()

  // A number is found by how it looks, and pasted text can have invisible characters anywhere.
  places =
    List.filled_by(chars.size, at => at).filter(at => not unicode.is_default_ignorable(chars[at]))
  visible = places.map(at => if is_space(chars[at]) { ' ' } else { chars[at] })
  prove if is_all_visible { places == range_list(0, chars.size) and visible == spaced }
  seen = with_dashes(visible)

  var pieces = List<Span>(), done = 0
  dialed = find_phones(with_ends_marked(without_ranges(seen)), with_amounts: with_figures)
  dates: List<(Int, Int)> = if with_figures { dashed_range_ends(seen) } else { [] }
  found = (dialed + dates).sorted()
  for count, (at, size) in found {
    invariant 0 <= done <= chars.size
    invariant pieces.flat_map(span => utf8_chars(span.text)) == utf8_chars(sentence)[..done]
    invariant every it in pieces { not it.kind.is_shared and it.marks == :unmarked }
    invariant every it in pieces {
      if it.kind.is_held { is_wordless(it.text.char_list()) }
    }

    invariant if is_all_visible {
      every it in found[..count] { has_phone(pieces, sentence, it.0, it.1) }
    }

    (start, end) = (places[at], places[at + size - 1] + 1)
    prove every i in at..at + size { can_be_in_number(chars[places[i]]) }
    proof only_invisibles_between(chars, places, at, size)
    kind = if dates.has((at, size)) {
      Kind.date_in_range
    } else {
      kind_of(chars[start..end], seen[at..at + size])
    }

    pieces.push(Span { text: Text.from_chars(chars[done..start]) })
    pieces.push(Span { text: Text.from_chars(chars[start..end]), kind })
    prove utf8_chars(pieces[pieces.size - 1].text) == utf8_chars(sentence)[start..end]
    done = end
  }

  pieces.push(Span { text: Text.from_chars(chars[done..]) })
  proof filter_flat_map(pieces, it => not it.text.is_empty(), it => utf8_chars(it.text))
  kept = pieces.filter(span => not span.text.is_empty())
  prove every it in pieces { utf8_chars(it.text).size == 0 or kept.has(it) }
  prove if is_all_visible {
    every it in found { has_phone(kept, sentence, it.0, it.1) }
  }

  kept
}

// Says what a number that has been found could be. `seen` is how it looks.
fn kind_of(typed: [Char], seen: [Char]) -> Kind {
  claim result.is_held and not result.is_shared

  if counts_up(seen) { return :phone_or_range }
  if is_spaced_amount(seen) { return :phone_or_amount }
  if is_dashed_date(typed) { :dashed_date } else { :typed_phone }
}

// Where a country's code or an area code begins, in the words before a shared phone number. With no
// code, that's at their end.
pub fn code_start(words: [Char], number: [Char]) -> Int {
  claim 0 <= result <= words.size and is_wordless(words[result..])

  (start, size) =
    find_phones(without_ranges(with_dashes(words + number))).last() else return words.size
  if not start < words.size < start + size { return words.size }
  code = words[start..]
  is_for_country = is_international(code) or as_dialed(code).strip_prefix("00")?.size is some(1..)
  if is_for_country or (has_prefix(code) and not has_prefix(number)) { start } else { words.size }
}

// How many characters of the words after a shared phone number are its other endings, such as /4.
pub fn endings_size(number: [Char], words: [Char]) -> Int {
  claim 0 <= result <= words.size and is_wordless(words[..result])

  seen = without_ranges(with_dashes(number + words))
  if seen.get(number.size) is not some(mark) or not (mark == '/' or is_dash(mark)) { return 0 }
  max(first_piece(with_ends_marked(seen)).0 - number.size, 0)
}

// Puts a hyphen in place of each underscore that's between two digits, as in 079_555_0123.
fn with_dashes(chars: [Char]) -> List<Char> {
  if not chars.has('_') { return chars }
  List.filled_by(chars.size, at => if is_underscore_for_dash(chars, at) { '-' } else { chars[at] })
}

fn is_underscore_for_dash(chars: [Char], at: Int) -> Bool {
  0 < at < chars.size - 1
    and chars[at] == '_'
    and is_digit(chars[at - 1])
    and is_digit(chars[at + 1])
}

// Two times or amounts with points, as in 8.30 - 11.30, or two dates, as in 28.1.2027 - 3.2.2027.
// `first_end` is where the first of them ends, and `second` is where the other begins.
data Range { start: Int, first_end: Int, second: Int, end: Int }

// Puts bars in place of each such range, so that no part of one is found as a phone number or joins
// one beside it.
fn without_ranges(chars: [Char]) -> List<Char> {
  claim result.size == chars.size
  claim every at, char in result {
    char == chars[at]
      or (char == '|' and any start in 0..=at {
        any end in at + 1..=chars.size { could_be_a_range(chars, start, end) }
      })
  }

  var marked: List<Char> = copy chars
  for range in find_ranges(chars) {
    for at in range.start..range.end { marked[at] = '|' }
  }

  marked
}

// Where each date of such a range begins, and its size, if either has a dash. Points keep a date's
// order in Arabic, but dashes don't.
fn dashed_range_ends(chars: [Char]) -> List<(Int, Int)> {
  claim every it in result {
    0 <= it.0 < chars.size and it.1 > 0 and has_no_words(chars[it.0..], it.1)
  }

  var dates = List<(Int, Int)>()
  for range in find_ranges(chars) {
    ends = [(range.start, range.first_end - range.start), (range.second, range.end - range.second)]
    if ends.any(((start, size)) => chars[start..start + size].any(is_dash)) { dates.extend(ends) }
  }

  dates
}

fn find_ranges(chars: [Char]) -> List<Range> {
  claim every range in result { is_range_of(chars, range) }

  var ranges = List<Range>(), at = 0
  if not chars.any(is_dash) { return ranges }
  while at < chars.size {
    if not is_digit(chars[at]) {
      at += 1
    } else if range_at(chars, at) is some(range) {
      ranges.push(range)
      at = range.end
    } else {
      at += max(dialed_size(chars, at), pointed_size(chars[at..]))
    }
  }

  ranges
}

fn range_at(chars: [Char], start: Int) -> Range? {
  claim if result is some(range) { is_range_of(chars, range) }

  date = full_date_size(chars[start..])
  first_end = start + try (date else decimal_size(chars[start..]))
  dash = first_end + try chars[first_end..].find_where(char => not is_space(char))
  second = dash + 1 + try chars[dash + 1..].find_where(char => not is_space(char))
  size = if date is none {
    if is_dash(chars[dash]) { decimal_size(chars[second..]) } else { none }
  } else {
    if is_spaced_dash(chars, dash) { full_date_size(chars[second..]) } else { none }
  }

  Range { start, first_end, second, end: second + try size }
}

// How many characters from this digit on have to be a phone number's, so that no range begins among
// them, as one would in 06 5.55-01.23. The 03 of 12/03 begins no number.
fn dialed_size(chars: [Char], at: Int) -> Int {
  if at >= 2 and is_digit(chars[at - 2]) and not is_space(chars[at - 1]) { return 0 }
  rest = chars[at..]
  if complete_number_size(rest) is some(size) {
    return if pointed_size(rest[size - 1..]) == 1 { size } else { 0 }
  }

  if not is_international(chars[max(at - 1, 0)..at + group_size(rest)]) { return 0 }
  var size = 0
  while rest[..size].count(is_digit) < fewest_digits_abroad and group_size(rest[size..]) > 0 {
    size += pointed_size(rest[size..])
    size += gap_size(rest[size..])
  }

  size
}

// How many characters at the start are digits, and the points between them.
fn pointed_size(chars: [Char]) -> Int {
  var size = group_size(chars)
  while chars.get(size) == '.' and group_size(chars[size + 1..]) > 0 {
    size += 1 + group_size(chars[size + 1..])
  }

  size
}

// The size of one or two digits, a point, and two or three digits, at the start.
fn decimal_size(chars: [Char]) -> Int? {
  claim if result is some(size) {
    is_figure(chars, size) and any at in 0..size { chars[at] == '.' }
  }

  point = group_size(chars)
  if point is not 1..=2 or chars.get(point) != '.' { return none }
  fraction = group_size(chars[point + 1..])
  size = point + 1 + fraction
  if fraction is 2..=3 and pointed_size(chars) == size { size } else { none }
}

// The size of a day, a month and a four-digit year at the start, parted by points or dashes.
fn full_date_size(chars: [Char]) -> Int? {
  claim if result is some(size) { is_figure(chars, size) }

  var sizes: List<Int> = [group_size(chars)], size = group_size(chars)
  for _ in 0..2 {
    if chars.get(size) is not some(mark) or not (mark == '.' or is_dash(mark)) { return none }
    group = group_size(chars[size + 1..])
    sizes.push(group)
    size += 1 + group
  }

  is_shaped = sizes is [1..=2, 1..=2, 4] or (sizes is [4, 1..=2, 1..=2] and is_year(chars[..4]))
  if is_shaped and pointed_size(chars[size - 1..]) == 1 { size } else { none }
}

// A dash between spaces ends a Jordanian number that has all its digits, as in "079 555 0123 - 24".
// This puts a bar in place of each such dash, since no number goes on across one.
fn with_ends_marked(chars: [Char]) -> List<Char> {
  claim result.size == chars.size
  claim every at, char in result {
    char == chars[at]
      or (char == '|' and is_spaced_dash(chars, at) and follows_jordanian(chars, at))
  }

  var marked: List<Char> = copy chars, at = 0
  if not (chars.any(is_dash) and chars.any(is_digit)) { return marked }
  while at < chars.size {
    // The prover can do without these, but only by a much longer search.
    invariant marked.size == chars.size
    invariant every i, char in marked {
      char == chars[i] or (char == '|' and is_spaced_dash(chars, i) and follows_jordanian(chars, i))
    }

    could_be_ending = at >= 2 and chars[at - 1] == '/' and is_digit(chars[at - 2])
    size = jordanian_size(chars[at..], could_be_ending: could_be_ending) else {
      at += size_before_next_number(chars[at..])
      continue
    }

    at += size + short_endings_size(chars[at + size..])
    if spaced_dash_in_gap(chars[at..]) is some(dash) { marked[at + dash] = '|' }
  }

  marked
}

// How many characters at the start are a Jordanian number with all its digits, in any groups.
// Digits that `could_be_ending` give way to any whole number that begins among them.
fn jordanian_size(chars: [Char], could_be_ending: Bool = false) -> Int? {
  claim if result is some(size) {
    has_no_words(chars, size) and is_whole_jordanian(chars[..size])
  }

  size = try complete_number_size(chars, in_any_groups: true)

  // The digits of 012 - 079 - 555 - 0123 add up to one too soon.
  for dash in 0..size {
    if not is_spaced_dash(chars, dash) { continue }
    start = dash + gap_size(chars[dash..])
    next = complete_number_size(chars[start..], in_any_groups: could_be_ending) else continue
    if start + next > size { return none }
  }

  if is_whole_jordanian(chars[..size]) { size } else { none }
}

// How many characters to pass over, at the start of something that isn't a Jordanian number.
fn size_before_next_number(chars: [Char]) -> Int {
  if figure_size(chars) > 0 { return figure_size(chars) }

  // What follows another country's code isn't Jordan's, even if it begins with 0.
  var at = lead_size(chars)
  var digits_owed = if is_international(chars[..at + group_size(chars[at..])]) {
    fewest_digits_abroad
  } else {
    0
  }

  while group_size(chars[at..]) > 0 {
    group = group_size(chars[at..])
    digits_owed -= group
    at += group + gap_size(chars[at + group..])
    if figure_size(chars[at..]) > 0 { break }
    if digits_owed <= 0 and complete_number_size(chars[at..]) is not none { break }
  }

  max(at, 1)
}

// How many characters at the start are endings such as /4/5, which can't begin another number.
fn short_endings_size(chars: [Char]) -> Int {
  claim has_no_words(chars, result) and (result == 0 or chars[0] == '/')

  var size = 0
  while chars[size..].strip_prefix(['/']) is some(after) {
    group = group_size(after)
    if group is not 1..=4 or could_begin_another(after) { break }
    size += 1 + group
  }

  size
}

// The 555 of /555 - 1234 could, and so could the 06 of /06 - 555 0123.
fn could_begin_another(chars: [Char]) -> Bool {
  group = group_size(chars)
  next = chars[group + gap_size(chars[group..])..]
  is_long = chars[..digit_run_size(chars)].count(is_digit) > digits_in_a_mobile
  (is_long and is_international(chars[..group]))
    or jordanian_size(chars, could_be_ending: true) is not none
    or (group > 2 and group_size(next) > 2 and complete_number_size(next) is none)
}

fn spaced_dash_in_gap(chars: [Char]) -> Int? {
  claim if result is some(dash) {
    is_spaced_dash(chars, dash)
      and has_no_words(chars, dash)
      and every at in 0..dash { not is_digit(chars[at]) }
  }

  for at in 0..gap_size(chars) {
    if is_spaced_dash(chars, at) { return at }
  }

  none
}

fn is_spaced_dash(chars: [Char], at: Int) -> Bool {
  0 < at < chars.size - 1
    and is_dash(chars[at])
    and is_space(chars[at - 1])
    and is_space(chars[at + 1])
}

// Returns where each phone number begins, and its size.
fn find_phones(chars: [Char], with_amounts: Bool = false) -> List<(Int, Int)> {
  claim every start in 0..chars.size {
    if plain_phone_at(chars, start) is some(size) { result.has((start, size)) }
  }

  // Holding a word left to right would spell it backward in Arabic.
  claim every it in result {
    0 <= it.0 < chars.size and it.1 > 0 and has_no_words(chars[it.0..], it.1)
  }

  var found = List<(Int, Int)>(), at = 0
  while at < chars.size {
    (size, is_phone) = first_piece(chars[at..])

    // A piece never crosses a word, so it can't swallow the start of a plain number.
    prove every start in at + 1..at + size { plain_phone_at(chars, start) is none }
    if is_phone or (with_amounts and is_spaced_amount(chars[at..at + size])) {
      found.push((at, size))
    }

    at += size
  }

  found
}

// Returns the size of the number or the character at the start, and whether it's a phone number.
fn first_piece(chars: [Char]) -> (Int, Bool) {
  proved require chars.size > 0
  claim result == (1, false) or (result.0 > 0 and has_no_words(chars, result.0))
  claim if not could_begin_number(chars[0]) { result == (1, false) }
  claim if plain_phone_size(chars) is some(size) { result == (size, true) }

  // Most characters are letters, so this saves most of the work.
  if not (is_digit(chars[0]) or chars[0] is '(' | '+' | '*' | '#') { return (1, false) }

  if service_code_size(chars) is some(code) { return (code, true) }
  figure = max(figure_size(chars), short_date_size(chars))
  if figure > 0 { return (figure, false) }

  var run = chars[..size_across_spaced_slash(chars) else digit_run_size(chars)]
  if run.is_empty() { return (1, false) }
  if size_with_last_brackets(chars, run.size) is some(bracketed) { return (bracketed, true) }

  // Whatever a slash joins to a phone number is part of it, like the other ending in 06-5550123/4.
  var size = run.size, is_phone = looks_like_phone(run)
  while joined_by_slash(run, chars[size..]) is some(next) {
    run = next
    size += 1 + run.size
    is_phone = is_phone or looks_like_phone(run)
  }

  whole = chars[..size]
  if begins_with_and(whole) { return (1, false) }
  if list_size(whole) is some(listed) { return (listed, false) }
  is_long = whole.has('/') and whole.count(is_digit) > digits_in_a_mobile
  if is_phone and chars.get(size) == ')' and has_open_bracket(whole) { return (size + 1, true) }
  (size, is_phone or (is_long and is_international(whole)))
}

// How much of a run is a list such as 101 - 102 - 103, which Arabic reads from the right.
fn list_size(run: [Char]) -> Int? {
  claim if result is some(size) { 0 < size <= run.size and western(run[0]) is '1'..='9' }

  if run.first().map(western) is not some('1'..='9') { return none }
  words = run.split_where(is_space).filter(word => not word.is_empty())
  is_list = words.size > 1 and words.chunks(2).all(it => match it {
    [number, [dash]] => is_listed(number) and is_dash(dash)
    [number] => is_listed(number)
    else => false
  })

  is_local_number = words.map(word => word.size) == [3, 1, 4]
  is_962_number = first_group(run).starts_with(jordan) and is_whole_jordanian(run)
  if not is_list or is_local_number or is_962_number { return none }

  // Such a number may also come last.
  for at in 1..run.size {
    if is_space(run[at - 1]) and complete_number_size(run[at..]) == run.size - at { return at }
  }

  run.size
}

// Where a mark has to go for each such list to run from the left after an Arabic word: before its
// first number, and before any that follows one in Eastern digits. A range of times or dates is
// marked in the same way.
pub fn list_marks(chars: [Char]) -> List<Int> {
  places =
    List.filled_by(chars.size, at => at).filter(at => not unicode.is_default_ignorable(chars[at]))
  visible = with_dashes(places.map(at => chars[at]))
  var marks = List<Int>(), at = 0
  for range in find_ranges(visible) {
    marks.push(places[range.start])
    if visible[range.start..range.first_end].any(is_right_to_left) {
      marks.push(places[range.second])
    }
  }

  seen = without_ranges(visible)
  while at < seen.size {
    piece = seen[at..at + first_piece(seen[at..]).0]
    if list_size(piece) is not none {
      var needs_mark = true
      for i, char in piece {
        if is_digit(char) and (i == 0 or is_space(piece[i - 1])) {
          if needs_mark { marks.push(places[at + i]) }
          needs_mark = piece[i..i + group_size(piece[i..])].any(is_right_to_left)
        }
      }
    }

    at += piece.size
  }

  marks.sorted()
}

// A number that begins with 0 is more likely to be dialed than counted.
fn is_listed(word: [Char]) -> Bool { word.all(is_digit) and western(word[0]) != '0' }

fn has_open_bracket(run: [Char]) -> Bool { run.last_where(char => char is '(' | ')') == '(' }

// A slash with a space beside it ends a number, unless that has a plus and too few digits to stand
// by itself, as in +963 11 / 555 0123. Returns the size of such a number.
fn size_across_spaced_slash(chars: [Char]) -> Int? {
  claim if result is some(size) {
    size > 0 and ends_in_digit(chars, size) and could_begin_number(chars[0])
  }

  claim if result is some(size) {
    any at in 0..size { chars[at] == '/' }
  }

  var at = lead_size(chars), has_crossed = false
  if not chars[..at].has('+') or complete_number_size(chars) is not none { return none }
  while group_size(chars[at..]) > 0 {
    invariant has_no_words(chars, at)

    end = at + group_size(chars[at..])
    if chars[..end].count(is_digit) >= fewest_digits_in_a_sentence { break }
    at = end + gap_size(chars[end..])
    if chars.get(at) != '/' { continue }

    at += 1 + gap_size(chars[at + 1..])
    if figure_size(chars[at..]) > 0 or short_date_size(chars[at..]) > 0 { break }
    has_crossed = has_crossed or chars[end..at].any(is_space)
    number = chars[..at + digit_run_size(chars[at..])]
    if has_crossed and number.count(is_digit) >= fewest_digits_abroad {
      return if has_open_bracket(number) { none } else { number.size }
    }
  }

  none
}

// The size of a number whose first `head` characters are too few, and whose other groups are in
// brackets, as in +962 (79 555 0123).
fn size_with_last_brackets(chars: [Char], head: Int) -> Int? {
  proved require head > 0 and has_no_words(chars, head)
  claim if result is some(size) {
    size - 1 > head and has_no_words(chars, size) and ends_in_digit(chars, size - 1)
  }

  start = head + gap_size(chars[head..])
  end = start + digit_run_size(chars[start..])
  if chars[start - 1] != '(' or end == start or chars.get(end) != ')' { return none }

  before = chars[..head]
  is_unfinished = complete_number_size(before) is none
    and before.count(is_digit) <= digits_in_a_mobile
    and has_prefix(before)
  if is_unfinished and chars[..end].count(is_digit) >= digits_in_a_landline {
    end + 1
  } else {
    none
  }
}

// A plus with a space after it only means "and", unless an international number follows.
fn begins_with_and(run: [Char]) -> Bool {
  if run[0] != '+' or not is_space(run[1]) { return false }
  code = first_group(run[lead_size(run)..])
  code != jordan and (run.count(is_digit) <= digits_in_a_mobile or code.starts_with("0"))
}

// Returns the digits after the slash that `rest` begins with, unless they stand by themselves.
fn joined_by_slash(run: [Char], rest: [Char]) -> [Char]? {
  claim if result is some(next) {
    next.size > 0 and rest[0] == '/' and ends_in_digit(rest, 1 + next.size)
  }

  after = try rest.strip_prefix(['/'])
  group = group_size(after)
  if group == 0 or is_time_or_full_date(after) { return none }

  next = after[..max(digit_run_size(after), group)]
  if is_another_number(next, run) { none } else { next }
}

// When in doubt this says no, since two numbers that are held together each keep their order.
fn is_another_number(next: [Char], before: [Char]) -> Bool {
  count = next.count(is_digit)
  if count < fewest_digits_in_a_sentence { return false }
  if count > digits_in_a_mobile { return first_group(next).starts_with("00{jordan}") }
  if complete_number_size(next) == next.size { return next.count(char => char == '/') <= 1 }

  // With no area code, it may be the rest of the number before, or an ending and what follows that.
  needed = if is_international(before) {
    digits_in_a_mobile + 1
  } else {
    fewest_digits_in_a_sentence
  }

  could_be_ending = next.has('/') or (group_size(next) < 3 and next.any(is_space))
  (before.count(is_digit) >= needed or is_range(before)) and not could_be_ending
}

// How many characters at the start are groups of digits, as in "(+962) 6 400-8000".
fn digit_run_size(chars: [Char]) -> Int {
  claim ends_in_digit(chars, result)
  claim if result > 0 { could_begin_number(chars[0]) }
  claim if plain_phone_size(chars) is some(size) { result == size }

  var size = complete_number_size(chars) else 0
  proof gaps_are_crossed(chars, size)
  var at = if size > 0 { size + gap_size(chars[size..]) } else { lead_size(chars) }
  while group_size(chars[at..]) > 0 {
    invariant ends_in_digit(chars, size) and size <= at and has_no_words(chars, at)
    invariant if at > 0 { could_begin_number(chars[0]) }
    invariant if plain_phone_size(chars) is some(plain) {
      size == plain or (at < plain and is_digit(chars[at]))
    }

    proof no_figure_begins(chars, at)
    number = complete_number_size(chars[at..])
    if number is none and figure_size(chars[at..]) > 0 { break }
    size = at + (number else group_size(chars[at..]))
    proof gaps_are_crossed(chars, size)
    at = size + gap_size(chars[size..])
  }

  // A bracket that closes after the last digit may be the sentence's, so the run stops before it.
  opening = chars[..size].find_last_where(char => char == '(') else return size
  if chars[opening..size].has(')') { return size }
  chars[..opening].find_last_where(is_digit).map(last => last + 1) else 0
}

// How many characters at the start are a number that has its area code and all of its digits. Such
// a number is never cut, even where a part of it looks like a date, as in 06 / 555 2010/1/2. Unless
// it's `in_any_groups`, it has to be grouped as people usually group one.
fn complete_number_size(chars: [Char], in_any_groups: Bool = false) -> Int? {
  claim if result is some(size) {
    size > 0 and ends_in_digit(chars, size) and could_begin_number(chars[0])
  }

  var at = lead_size(chars), dialed = ""
  if chars[..at].has('+') { dialed.push('+') }
  while dialed.size <= most_digits {
    invariant has_no_words(chars, at) and (at == 0 or could_begin_number(chars[0]))

    group = first_group(chars[at..])
    if group.is_empty() or is_time_or_full_date(chars[at..]) { break }
    dialed.add(group)
    end = at + group_size(chars[at..])
    number = try without_prefix(dialed)
    if (group.size > 1 or in_any_groups) and is_full(number) { return end }

    at = end + gap_size(chars[end..])
    if chars.get(at) is some('/' | '.') { at += 1 + gap_size(chars[at + 1..]) }
    if dialed == "0" or not can_go_on(number, group, chars[end..at], chars[at..], in_any_groups) {
      break
    }
  }

  none
}

// Takes off the 0 or the country's code. Returns none if there's neither.
fn without_prefix(dialed: Str) -> Str? {
  abroad = dialed.strip_prefix("+") else dialed.strip_prefix("00") else dialed
  rest = abroad.strip_prefix(jordan) else return dialed.strip_prefix("0")
  rest.strip_prefix("0") else rest
}

// Whether an unfinished number, which ends in `group`, can go on across this gap. Dates and
// endings, as in 02/3 - 05/3 or /0124 - 06, could otherwise add up to the length of one.
fn can_go_on(number: Str, group: Str, gap: [Char], rest: [Char], in_any_groups: Bool) -> Bool {
  // Only a mobile's local number can begin with 0.
  follows_other_code = number.size == 1 or (number.size == 3 and gap.has('/'))
  if follows_other_code and first_group(rest).starts_with("0") { return false }

  if number.size <= 2 or group.size == 3 { return true }
  if not gap.has('/') { return gap.size == 1 or in_any_groups }

  // What's left are 0800 / 22222 and 079/5550/123.
  group.size == 4 and (number.size == 3 or (number.size <= 6 and gap.size == 1))
}

// How many characters at the start are a code for a keypad, such as *123*4# or *#06#.
fn service_code_size(chars: [Char]) -> Int? {
  claim if result is some(size) {
    size > 0 and has_no_words(chars, size) and chars[0] is '*' | '#'
  }

  signs = try chars.first_items(3).find_where(char => char is not ('*' | '#'))
  if signs == 0 or not is_digit(chars[signs]) { return none }
  for at in signs..chars.size {
    char = chars[at]
    if char == '#' and not is_space(chars[at - 1]) and group_size(chars[at + 1..]) == 0 {
      return at + 1
    }

    if not (is_digit(char) or is_space(char) or is_dash(char) or char is '*' | '#' | '+') { break }
  }

  none
}

// How many characters at the start could come before the first group, as in "+" or "(+ ".
fn lead_size(chars: [Char]) -> Int {
  claim has_no_words(chars, result)
  claim if result > 0 { chars[0] is '(' | '+' }
  claim if chars.get(0) == '+' and chars.get(1) is some(next) and is_digit(next) { result == 1 }

  var at = 0
  for _ in 0..2 {
    if chars.get(at) is not some('(' | '+') { break }
    at += 1 + (chars[at + 1..].find_where(char => not is_space(char)) else 0)
  }

  at
}

// How many characters at the start could be between two groups, as in "." or " - ".
fn gap_size(chars: [Char]) -> Int {
  if chars.first() == '.' { return 1 }
  chars.find_where(char => not (is_space(char) or is_dash(char) or char is '(' | ')')) else 0
}

// How many characters at the start are a time, a date or an amount, such as 9:30, 4/3/2027 or
// 10,000. No part of one belongs to a phone number beside it.
fn figure_size(chars: [Char]) -> Int {
  claim ends_in_digit(chars, result)
  claim if result > 0 {
    is_digit(chars[0]) and any at in 0..result { is_figure_mark(chars[at]) }
  }

  var size = 0
  for at, char in chars {
    if is_digit(char) {
      size = at + 1
    } else if at == 0 or char is not (':' | '/' | ',' | '\u{66b}' | '\u{66c}') {
      break
    }
  }

  // Any other slash, or a mark after a long group, is more likely in or between phone numbers.
  first_mark = chars[..size].find_where(char => not is_digit(char)) else return 0
  if is_date(chars[..size]) or (chars[first_mark] != '/' and first_mark <= 3) { size } else { 0 }
}

fn is_date(figure: [Char]) -> Bool {
  if figure.size > 10 { return false }
  [first, month, last] = figure.split_where(char => char == '/') else return false
  month.size <= 2
    and if is_year(first) {
      last.size <= 2
    } else {
      first.size <= 2 and (last.size == 2 or is_year(last))
    }
}

// A date such as 04-03-2027 has the shape of a phone number, but nobody dials it.
fn is_dashed_date(chars: [Char]) -> Bool {
  is_date(with_dashes(chars).map(char => if is_dash(char) { '/' } else { char }))
}

// Whether the start is a figure that can't be read as the end of a phone number. 4/03/2012 345 can,
// with another number after it.
fn is_time_or_full_date(chars: [Char]) -> Bool {
  figure = chars[..figure_size(chars)]
  if not is_date(figure) { return figure.has(':') }
  rest = chars[figure.size..]
  is_year(figure.last_items(4)) and group_size(rest[gap_size(rest)..]) != 3
}

// How many characters at the start are a date in two parts, such as 15/3 or 03/2027.
fn short_date_size(chars: [Char]) -> Int {
  claim ends_in_digit(chars, result)
  claim if result > 0 {
    is_digit(chars[0]) and any at in 0..result { is_figure_mark(chars[at]) }
  }

  slash = group_size(chars)
  if slash is not 1..=2 or chars.get(slash) != '/' { return 0 }

  // Either part could be an area code.
  if [0, slash + 1].any(at => complete_number_size(chars[at..]) is not none) { return 0 }

  second = chars[slash + 1..].first_items(group_size(chars[slash + 1..]))
  if second.size is 1..=2 or is_year(second) { slash + 1 + second.size } else { 0 }
}

// The first range is for the Hijri calendar.
fn is_year(group: [Char]) -> Bool {
  in_western(group).parse_digits(10) is some(1400..=1499 | 1900..=2099)
}

fn is_international(run: [Char]) -> Bool {
  code = first_group(run[lead_size(run)..])
  run.has('+') or code == jordan or (code.starts_with("00") and code.size > 2)
}

fn has_prefix(run: [Char]) -> Bool {
  is_international(run) or first_group(run[lead_size(run)..]).starts_with("0")
}

fn looks_like_phone(run: [Char]) -> Bool {
  claim if is_plain_phone(run) { result }

  if complete_number_size(run) is not none { return true }
  if run.count(is_digit) < fewest_digits_in_a_sentence or is_range(run) { return false }
  western(run[0]) is '0' | '+' | '(' or run.any(char => is_space(char) or is_dash(char))
}

// Whether it's just one or two digits, a space and three digits.
fn is_spaced_amount(run: [Char]) -> Bool {
  first = group_size(run)
  first is 1..=2
    and run.size == first + 4
    and is_space(run[first])
    and group_size(run[first + 1..]) == 3
}

// Arabic reads a range such as 1-10000 or 08.00-14.00 from the right, so it's left alone. Three
// digits and then four could be a local number, such as 555-1234.
fn is_range(run: [Char]) -> Bool {
  (from, to) = ends_of(run) else return false
  if not run.has('.') { return counts_up(run) and (from.size, to.size) != (3, 4) }

  are_numbers = (from + to).bytes.all(byte => byte is '0'..='9' | '.')
  are_numbers
    and from.size == to.size
    and from < to
    and (from.has('.') or not from.starts_with("0"))
}

// Whether it's just two whole numbers and a dash, and the first is smaller and doesn't begin
// with 0. The two halves of 962-795550123 don't count.
fn counts_up(run: [Char]) -> Bool {
  claim if run.first() is some(first) and western(first) is '0' | '+' { not result }

  (from, to) = ends_of(run) else return false
  (from + to).bytes.all(byte => byte.is_digit())
    and not from.starts_with("0")
    and not (from.starts_with(jordan) and is_whole_jordanian(run))
    and from.pad_start(to.size, fill: '0') < to.pad_start(from.size, fill: '0')
}

fn ends_of(run: [Char]) -> (Text, Text)? {
  claim if result is some((from, _)) and western(run[0]) is '0' | '+' {
    from.size > 0 and Int(from[0]) == Int(western(run[0]))
  }

  dash = try run.find_where(is_dash)
  (in_western(run[..dash]), in_western(run[dash + 1..]))
}

fn group_size(chars: [Char]) -> Int { chars.find_where(char => not is_digit(char)) else chars.size }
fn first_group(chars: [Char]) -> Text { in_western(chars[..group_size(chars)]) }
fn in_western(chars: [Char]) -> Text { Text.from_chars(chars.map(western)).trim() }

fn is_keypad_digit(char: Char) -> Bool { char is '0'..='9' }

fn is_space(char: Char) -> Bool {
  char is ' ' | '\u{a0}' | '\u{2000}'..='\u{200a}' | '\u{202f}' | '\u{205f}' | '\u{3000}'
}

// The last two are a minus sign, and the tatweel that Arabic typists use for a dash.
fn is_dash(char: Char) -> Bool {
  char is '-' | '\u{2010}'..='\u{2015}' | '\u{2212}' | '\u{640}'
}

// The rest is for the claims alone.

// Six digits or more, which begin with 0 or a plus, and are parted only by spaces and dashes.
spec fn is_plain_phone(run: [Char]) -> Bool {
  run.count(is_digit) >= 6
    and (western(run[0]) == '0' or (run[0] == '+' and is_digit(run[1])))
    and is_digit(run[run.size - 1])
    and every at in 1..run.size { is_digit(run[at]) or run[at] == ' ' or is_dash(run[at]) }
}

// The size of a plain phone number at the start, if no other digit follows before the next word.
spec fn plain_phone_size(chars: [Char]) -> Int? {
  opaque

  claim if result is some(size) {
    0 < size <= chars.size
      and is_plain_phone(chars[..size])
      and every end in size + 1..=chars.size { not ends_in_digit(chars, end) }
  }

  word = chars.find_where(is_in_word) else chars.size
  size = 1 + (try chars[..word].find_last_where(is_digit))
  if is_plain_phone(chars[..size]) { size } else { none }
}

// The same, further on, where no other number has begun since the last word.
spec fn plain_phone_at(chars: [Char], start: Int) -> Int? {
  if not 0 <= start <= chars.size { return none }
  stands_alone = every at in 0..start {
    if could_begin_number(chars[at]) {
      any between in at..start { is_in_word(chars[between]) }
    }
  }

  if stands_alone { plain_phone_size(chars[start..]) } else { none }
}

// Whether a whole Jordanian number comes before `at`, with no digit between but those of endings.
spec fn follows_jordanian(chars: [Char], at: Int) -> Bool {
  any start in 0..at {
    any end in start..=at {
      has_no_words(chars[start..], at - start)
        and is_whole_jordanian(chars[start..end])
        and (chars[end] == '/' or every between in end..at { not is_digit(chars[between]) })
    }
  }
}

// The least that's true of a range, so that no number with just spaces and hyphens can pass for
// one.
spec fn could_be_a_range(chars: [Char], start: Int, end: Int) -> Bool {
  0 <= start < end <= chars.size
    and is_figure(chars[start..], end - start)
    and any at in start..end { chars[at] == '.' or is_spaced_dash(chars, at) }
}

spec fn is_range_of(chars: [Char], range: Range) -> Bool {
  range.start < range.first_end < range.second < range.end
    and could_be_a_range(chars, range.start, range.end)
}

// Whether the first `size` characters go from a digit to a digit, with no word between.
spec fn is_figure(chars: [Char], size: Int) -> Bool {
  size > 0 and is_digit(chars[0]) and ends_in_digit(chars, size)
}

// Whether it's a letter, or anything else that can't be in a number.
spec fn is_in_word(char: Char) -> Bool {
  not (could_begin_number(char)
    or is_space(char)
    or is_dash(char)
    or is_figure_mark(char)
    or char is ')' | '.')
}

// Whether all that shows is digits, and the spaces and signs that can be in a number.
pub spec fn is_wordless(chars: [Char]) -> Bool {
  every char in chars { can_be_in_number(char) or unicode.is_default_ignorable(char) }
}

spec fn can_be_in_number(char: Char) -> Bool { not is_in_word(char) or char == '_' }

spec fn is_figure_mark(char: Char) -> Bool { char is ':' | '/' | ',' | '\u{66b}' | '\u{66c}' }
spec fn could_begin_number(char: Char) -> Bool { is_digit(char) or char is '(' | '+' | '*' | '#' }

// These two are about the first `size` characters.
spec fn has_no_words(chars: [Char], size: Int) -> Bool {
  0 <= size <= chars.size and every at in 0..size { not is_in_word(chars[at]) }
}

spec fn ends_in_digit(chars: [Char], size: Int) -> Bool {
  has_no_words(chars, size) and (size == 0 or is_digit(chars[size - 1]))
}

spec fn has_phone(pieces: [Span], sentence: Str, start: Int, size: Int) -> Bool {
  codes = utf8_chars(sentence)
  0 <= start < start + size <= codes.size and any it in pieces {
    it.kind.is_held and utf8_chars(it.text) == codes[start..start + size]
  }
}

proof fn only_invisibles_between(chars: [Char], places: [Int], at: Int, size: Int) {
  require 0 <= at < at + size <= places.size
  require every i in 0..places.size { 0 <= places[i] < chars.size }
  require every j in 0..places.size {
    every i in 0..j { places[i] < places[j] }
  }

  require every i in 0..chars.size { unicode.is_default_ignorable(chars[i]) or places.has(i) }
  require every i in at..at + size { can_be_in_number(chars[places[i]]) }
  claim is_wordless(chars[places[at]..places[at + size - 1] + 1])
}

proof fn gaps_are_crossed(chars: [Char], size: Int) {
  require ends_in_digit(chars, size)
  claim if size > 0 and plain_phone_size(chars) is some(plain) and size != plain {
    size + gap_size(chars[size..]) < plain and is_digit(chars[size + gap_size(chars[size..])])
  }
}

proof fn no_figure_begins(chars: [Char], at: Int) {
  require has_no_words(chars, at)
  claim if plain_phone_size(chars) is some(plain) and at < plain {
    every size in 1..=chars.size - at {
      if ends_in_digit(chars[at..], size) {
        every i in 0..size { not is_figure_mark(chars[at..][i]) }
      }
    }
  }
}

// The claims above would say nothing if no number were plain.
pub proof fn a_mobile_number_is_plain() {
  claim plain_phone_at(
    ['ه', ' ', '0', '7', '9', ' ', '5', '5', '5', '-', '0', '1', '2', '3', '.'],
    2,
  ) == 12
}

// Nor would those about words, if a letter could pass for part of a number. U+0640 is the tatweel.
pub proof fn a_letter_is_a_word(letter: Char) {
  claim if letter is 'a'..='z' | 'A'..='Z' | 'ء'..='ي' and letter != '\u{640}' {
    not is_wordless([letter])
  }
}
