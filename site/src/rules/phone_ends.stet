// Finds the dashes that end a phone number, which any other dash may be inside.
import ./dialing {
  complete_number_size, digits_in_a_mobile, fewest_digits_abroad, is_international,
  is_whole_jordanian,
}
import ./digits { is_digit }
import ./figures { figure_size }
import ./groups { gap_size, group_size, has_no_words, is_dash, is_spaced_dash, lead_size }
import ./phones { digit_run_size }

// A dash between spaces ends a Jordanian number that has all its digits, as in "079 555 0123 - 24".
// This puts a bar in place of each such dash, since no number goes on across one.
pub fn with_ends_marked(chars: [Char]) -> List<Char> {
  claim result.size == chars.size
  claim every at, char in result {
    char == chars[at]
      or (char == '|' and is_spaced_dash(chars, at) and follows_jordanian(chars, at))
  }

  var marked: List<Char> = copy chars, at = 0
  if not (chars.any(is_dash) and chars.any(is_digit)) { return marked }
  while at < chars.size {
    // The prover can do without these, but only by a much longer search.
    invariant marked.size == chars.size
    invariant every i, char in marked {
      char == chars[i] or (char == '|' and is_spaced_dash(chars, i) and follows_jordanian(chars, i))
    }

    could_be_ending = at >= 2 and chars[at - 1] == '/' and is_digit(chars[at - 2])
    size = jordanian_size(chars[at..], could_be_ending: could_be_ending) else {
      at += size_before_next_number(chars[at..])
      continue
    }

    at += size + short_endings_size(chars[at + size..])
    if spaced_dash_in_gap(chars[at..]) is some(dash) { marked[at + dash] = '|' }
  }

  marked
}

// How many characters at the start are a Jordanian number with all its digits, in any groups.
// Digits that `could_be_ending` give way to any whole number that begins among them.
fn jordanian_size(chars: [Char], could_be_ending: Bool = false) -> Int? {
  claim if result is some(size) {
    has_no_words(chars, size) and is_whole_jordanian(chars[..size])
  }

  size = try complete_number_size(chars, in_any_groups: true)

  // The digits of 012 - 079 - 555 - 0123 add up to one too soon.
  for dash in 0..size {
    if not is_spaced_dash(chars, dash) { continue }
    start = dash + gap_size(chars[dash..])
    next = complete_number_size(chars[start..], in_any_groups: could_be_ending) else continue
    if start + next > size { return none }
  }

  if is_whole_jordanian(chars[..size]) { size } else { none }
}

// How many characters to pass over, at the start of something that isn't a Jordanian number.
fn size_before_next_number(chars: [Char]) -> Int {
  if figure_size(chars) > 0 { return figure_size(chars) }

  // What follows another country's prefix isn't Jordan's, even if it begins with 0.
  var at = lead_size(chars)
  var digits_owed = if is_international(chars[..at + group_size(chars[at..])]) {
    fewest_digits_abroad
  } else {
    0
  }

  while group_size(chars[at..]) > 0 {
    group = group_size(chars[at..])
    digits_owed -= group
    at += group + gap_size(chars[at + group..])
    if figure_size(chars[at..]) > 0 { break }
    if digits_owed <= 0 and complete_number_size(chars[at..]) is not none { break }
  }

  max(at, 1)
}

// How many characters at the start are endings such as /4/5, which can't begin another number.
fn short_endings_size(chars: [Char]) -> Int {
  claim has_no_words(chars, result) and (result == 0 or chars[0] == '/')

  var size = 0
  while chars[size..].strip_prefix(['/']) is some(after) {
    group = group_size(after)
    if group is not 1..=4 or could_begin_another(after) { break }
    size += 1 + group
  }

  size
}

// The 555 of /555 - 1234 could, and so could the 06 of /06 - 555 0123.
fn could_begin_another(chars: [Char]) -> Bool {
  group = group_size(chars)
  next = chars[group + gap_size(chars[group..])..]
  is_long = chars[..digit_run_size(chars)].count(is_digit) > digits_in_a_mobile
  (is_long and is_international(chars[..group]))
    or jordanian_size(chars, could_be_ending: true) is not none
    or (group > 2 and group_size(next) > 2 and complete_number_size(next) is none)
}

fn spaced_dash_in_gap(chars: [Char]) -> Int? {
  claim if result is some(dash) {
    is_spaced_dash(chars, dash)
      and has_no_words(chars, dash)
      and every at in 0..dash { not is_digit(chars[at]) }
  }

  for at in 0..gap_size(chars) {
    if is_spaced_dash(chars, at) { return at }
  }

  none
}

// The rest is for the claims alone.

// Whether a whole Jordanian number comes before `at`, with no digit between but those of endings.
spec fn follows_jordanian(chars: [Char], at: Int) -> Bool {
  any start in 0..at {
    any end in start..=at {
      has_no_words(chars[start..], at - start)
        and is_whole_jordanian(chars[start..end])
        and (chars[end] == '/' or every between in end..at { not is_digit(chars[between]) })
    }
  }
}
