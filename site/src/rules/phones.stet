// Finds phone numbers by their shape, in text that prepared.stet has got ready.
import ./dialing {
  complete_number_size, digits_in_a_landline, digits_in_a_mobile, fewest_digits_abroad, has_prefix,
  is_international, jordan,
}
import ./digits { is_digit, western }
import ./figures { figure_size, is_spaced_amount, is_time_or_full_date, short_date_size }
import ./groups {
  could_begin_number, ends_in_digit, first_group, gap_size, group_size, has_no_words, is_dash,
  is_figure_mark, is_in_word, is_space, lead_size,
}
import ./lists { list_size }
import ./ranges { is_left_as_range }

// In a sentence, anything shorter than a hotline such as 117 117 may be ordinary numbers.
const fewest_digits_in_a_sentence = 6

// Returns where each phone number begins, and its size.
pub fn find_phones(chars: [Char], with_amounts: Bool = false) -> List<(Int, Int)> {
  claim every start in 0..chars.size {
    if plain_phone_at(chars, start) is some(size) { result.has((start, size)) }
  }

  // Holding a word left to right would spell it backward in Arabic.
  claim every it in result {
    0 <= it.0 < chars.size and it.1 > 0 and has_no_words(chars[it.0..], it.1)
  }

  var found = List<(Int, Int)>(), at = 0
  while at < chars.size {
    (size, is_phone) = first_piece(chars[at..])

    // A piece never crosses a word, so it can't swallow the start of a plain number.
    prove every start in at + 1..at + size { plain_phone_at(chars, start) is none }
    if is_phone or (with_amounts and is_spaced_amount(chars[at..at + size])) {
      found.push((at, size))
    }

    at += size
  }

  found
}

// Returns the size of the number or the character at the start, and whether it's a phone number.
pub fn first_piece(chars: [Char]) -> (Int, Bool) {
  proved require chars.size > 0
  claim result == (1, false) or (result.0 > 0 and has_no_words(chars, result.0))
  claim if not could_begin_number(chars[0]) { result == (1, false) }
  claim if plain_phone_size(chars) is some(size) { result == (size, true) }

  // Most characters are letters, so this saves most of the work.
  if not (is_digit(chars[0]) or chars[0] is '(' | '+' | '*' | '#') { return (1, false) }

  if keypad_sequence_size(chars) is some(keyed) { return (keyed, true) }
  figure = max(figure_size(chars), short_date_size(chars))
  if figure > 0 { return (figure, false) }

  var run = chars[..size_across_spaced_slash(chars) else digit_run_size(chars)]
  if run.is_empty() { return (1, false) }
  if size_with_last_brackets(chars, run.size) is some(bracketed) { return (bracketed, true) }

  // Whatever a slash joins to a phone number is part of it, like the other ending in 06-5550123/4.
  var size = run.size, is_phone = looks_like_phone(run)
  while joined_by_slash(run, chars[size..]) is some(next) {
    run = next
    size += 1 + run.size
    is_phone = is_phone or looks_like_phone(run)
  }

  whole = chars[..size]
  if begins_with_and(whole) { return (1, false) }
  if list_size(whole) is some(listed) { return (listed, false) }
  is_long = whole.has('/') and whole.count(is_digit) > digits_in_a_mobile
  if is_phone and chars.get(size) == ')' and has_open_bracket(whole) { return (size + 1, true) }
  (size, is_phone or (is_long and is_international(whole)))
}

fn has_open_bracket(run: [Char]) -> Bool { run.last_where(char => char is '(' | ')') == '(' }

// A slash with a space beside it ends a number, unless that has a plus and too few digits to stand
// by itself, as in +963 11 / 555 0123. Returns the size of such a number.
fn size_across_spaced_slash(chars: [Char]) -> Int? {
  claim if result is some(size) {
    size > 0 and ends_in_digit(chars, size) and could_begin_number(chars[0])
  }

  claim if result is some(size) {
    any at in 0..size { chars[at] == '/' }
  }

  var at = lead_size(chars), has_crossed = false
  if not chars[..at].has('+') or complete_number_size(chars) is not none { return none }
  while group_size(chars[at..]) > 0 {
    invariant has_no_words(chars, at)

    end = at + group_size(chars[at..])
    if chars[..end].count(is_digit) >= fewest_digits_in_a_sentence { break }
    at = end + gap_size(chars[end..])
    if chars.get(at) != '/' { continue }

    at += 1 + gap_size(chars[at + 1..])
    if figure_size(chars[at..]) > 0 or short_date_size(chars[at..]) > 0 { break }
    has_crossed = has_crossed or chars[end..at].any(is_space)
    number = chars[..at + digit_run_size(chars[at..])]
    if has_crossed and number.count(is_digit) >= fewest_digits_abroad {
      return if has_open_bracket(number) { none } else { number.size }
    }
  }

  none
}

// The size of a number whose first `head` characters are too few, and whose other groups are in
// brackets, as in +962 (79 555 0123).
fn size_with_last_brackets(chars: [Char], head: Int) -> Int? {
  proved require head > 0 and has_no_words(chars, head)
  claim if result is some(size) {
    size - 1 > head and has_no_words(chars, size) and ends_in_digit(chars, size - 1)
  }

  start = head + gap_size(chars[head..])
  end = start + digit_run_size(chars[start..])
  if chars[start - 1] != '(' or end == start or chars.get(end) != ')' { return none }

  before = chars[..head]
  is_unfinished = complete_number_size(before) is none
    and before.count(is_digit) <= digits_in_a_mobile
    and has_prefix(before)
  if is_unfinished and chars[..end].count(is_digit) >= digits_in_a_landline {
    end + 1
  } else {
    none
  }
}

// A plus with a space after it only means "and", unless an international number follows.
fn begins_with_and(run: [Char]) -> Bool {
  if run[0] != '+' or not is_space(run[1]) { return false }
  first = first_group(run[lead_size(run)..])
  first != jordan and (run.count(is_digit) <= digits_in_a_mobile or first.starts_with("0"))
}

// Returns the digits after the slash that `rest` begins with, unless they stand by themselves.
fn joined_by_slash(run: [Char], rest: [Char]) -> [Char]? {
  claim if result is some(next) {
    next.size > 0 and rest[0] == '/' and ends_in_digit(rest, 1 + next.size)
  }

  after = try rest.strip_prefix(['/'])
  group = group_size(after)
  if group == 0 or is_time_or_full_date(after) { return none }

  next = after[..max(digit_run_size(after), group)]
  if is_another_number(next, run) { none } else { next }
}

// When in doubt this says no, since two numbers that are held together each keep their order.
fn is_another_number(next: [Char], before: [Char]) -> Bool {
  count = next.count(is_digit)
  if count < fewest_digits_in_a_sentence { return false }
  if count > digits_in_a_mobile { return first_group(next).starts_with("00{jordan}") }
  if complete_number_size(next) == next.size { return next.count(char => char == '/') <= 1 }

  // With no area prefix, it may be the rest of the number before, or an ending and what follows
  // that.
  needed = if is_international(before) {
    digits_in_a_mobile + 1
  } else {
    fewest_digits_in_a_sentence
  }

  could_be_ending = next.has('/') or (group_size(next) < 3 and next.any(is_space))
  (before.count(is_digit) >= needed or is_left_as_range(before)) and not could_be_ending
}

// How many characters at the start are groups of digits, as in "(+962) 6 400-8000".
pub fn digit_run_size(chars: [Char]) -> Int {
  claim ends_in_digit(chars, result)
  claim if result > 0 { could_begin_number(chars[0]) }
  claim if plain_phone_size(chars) is some(size) { result == size }

  var size = complete_number_size(chars) else 0
  proof gaps_are_crossed(chars, size)
  var at = if size > 0 { size + gap_size(chars[size..]) } else { lead_size(chars) }
  while group_size(chars[at..]) > 0 {
    invariant ends_in_digit(chars, size) and size <= at and has_no_words(chars, at)
    invariant if at > 0 { could_begin_number(chars[0]) }
    invariant if plain_phone_size(chars) is some(plain) {
      size == plain or (at < plain and is_digit(chars[at]))
    }

    proof no_figure_begins(chars, at)
    number = complete_number_size(chars[at..])
    if number is none and figure_size(chars[at..]) > 0 { break }
    size = at + (number else group_size(chars[at..]))
    proof gaps_are_crossed(chars, size)
    at = size + gap_size(chars[size..])
  }

  // A bracket that closes after the last digit may be the sentence's, so the run stops before it.
  opening = chars[..size].find_last_where(char => char == '(') else return size
  if chars[opening..size].has(')') { return size }
  chars[..opening].find_last_where(is_digit).map(last => last + 1) else 0
}

// How many characters at the start are a keypad sequence, such as *123*4# or *#06#.
fn keypad_sequence_size(chars: [Char]) -> Int? {
  claim if result is some(size) {
    size > 0 and has_no_words(chars, size) and chars[0] is '*' | '#'
  }

  signs = try chars.first_items(3).find_where(char => char is not ('*' | '#'))
  if signs == 0 or not is_digit(chars[signs]) { return none }
  for at in signs..chars.size {
    char = chars[at]
    if char == '#' and not is_space(chars[at - 1]) and group_size(chars[at + 1..]) == 0 {
      return at + 1
    }

    if not (is_digit(char) or is_space(char) or is_dash(char) or char is '*' | '#' | '+') { break }
  }

  none
}

fn looks_like_phone(run: [Char]) -> Bool {
  claim if is_plain_phone(run) { result }

  if complete_number_size(run) is not none { return true }
  if run.count(is_digit) < fewest_digits_in_a_sentence or is_left_as_range(run) { return false }
  western(run[0]) is '0' | '+' | '(' or run.any(char => is_space(char) or is_dash(char))
}

// The rest is for the claims alone.

// Six digits or more, which begin with 0 or a plus, and are parted only by spaces and dashes.
spec fn is_plain_phone(run: [Char]) -> Bool {
  run.count(is_digit) >= 6
    and (western(run[0]) == '0' or (run[0] == '+' and is_digit(run[1])))
    and is_digit(run[run.size - 1])
    and every at in 1..run.size { is_digit(run[at]) or run[at] == ' ' or is_dash(run[at]) }
}

// The size of a plain phone number at the start, if no other digit follows before the next word.
spec fn plain_phone_size(chars: [Char]) -> Int? {
  opaque

  claim if result is some(size) {
    0 < size <= chars.size
      and is_plain_phone(chars[..size])
      and every end in size + 1..=chars.size { not ends_in_digit(chars, end) }
  }

  word = chars.find_where(is_in_word) else chars.size
  size = 1 + (try chars[..word].find_last_where(is_digit))
  if is_plain_phone(chars[..size]) { size } else { none }
}

// The same, further on, where no other number has begun since the last word.
pub spec fn plain_phone_at(chars: [Char], start: Int) -> Int? {
  if not 0 <= start <= chars.size { return none }
  stands_alone = every at in 0..start {
    if could_begin_number(chars[at]) {
      any between in at..start { is_in_word(chars[between]) }
    }
  }

  if stands_alone { plain_phone_size(chars[start..]) } else { none }
}

proof fn gaps_are_crossed(chars: [Char], size: Int) {
  require ends_in_digit(chars, size)
  claim if size > 0 and plain_phone_size(chars) is some(plain) and size != plain {
    size + gap_size(chars[size..]) < plain and is_digit(chars[size + gap_size(chars[size..])])
  }
}

proof fn no_figure_begins(chars: [Char], at: Int) {
  require has_no_words(chars, at)
  claim if plain_phone_size(chars) is some(plain) and at < plain {
    every size in 1..=chars.size - at {
      if ends_in_digit(chars[at..], size) {
        every i in 0..size { not is_figure_mark(chars[at..][i]) }
      }
    }
  }
}

// The claims above would say nothing if no number were plain.
pub proof fn a_mobile_number_is_plain() {
  claim plain_phone_at(
    ['ه', ' ', '0', '7', '9', ' ', '5', '5', '5', '-', '0', '1', '2', '3', '.'],
    2,
  ) == 12
}
