// A range is two values and a dash. Arabic reads one from the right, so it's left as it's typed.
// There are three forms, and the first is found in another way than the rest.
// - A figure range, such as 8.30 - 11.30, is found in a sentence before any phone number is,
//   whatever numbers are beside it.
// - A whole number range, such as 1-10000, and a pointed range, such as 100.5-200.5, have to be all
//   of a run of digits. They're only asked about when that run might be a phone number.
import ./dialing {
  complete_number_size, fewest_digits_abroad, is_international, is_whole_jordanian, jordan,
}
import ./digits { is_digit, western }
import ./figures { decimal_size, full_date_size, is_figure, pointed_size }
import ./groups {
  gap_size, group_size, has_no_words, in_western, is_dash, is_space, is_spaced_dash,
}

// Two times or amounts with points, as in 8.30 - 11.30, or two dates, as in 28.1.2027 - 3.2.2027.
// `first_end` is where the first of them ends, and `second` is where the other begins.
pub data FigureRange { start: Int, first_end: Int, second: Int, end: Int }

pub fn find_figure_ranges(chars: [Char]) -> List<FigureRange> {
  claim every range in result { is_figure_range_in(chars, range) }

  var ranges = List<FigureRange>(), at = 0
  if not chars.any(is_dash) { return ranges }
  while at < chars.size {
    if not is_digit(chars[at]) {
      at += 1
    } else if figure_range_at(chars, at) is some(range) {
      ranges.push(range)
      at = range.end
    } else {
      at += max(dialed_size(chars, at), pointed_size(chars[at..]))
    }
  }

  ranges
}

fn figure_range_at(chars: [Char], start: Int) -> FigureRange? {
  claim if result is some(range) { is_figure_range_in(chars, range) }

  date = full_date_size(chars[start..])
  first_end = start + try (date else decimal_size(chars[start..]))
  dash = first_end + try chars[first_end..].find_where(char => not is_space(char))
  second = dash + 1 + try chars[dash + 1..].find_where(char => not is_space(char))
  size = if date is none {
    if is_dash(chars[dash]) { decimal_size(chars[second..]) } else { none }
  } else {
    if is_spaced_dash(chars, dash) { full_date_size(chars[second..]) } else { none }
  }

  FigureRange { start, first_end, second, end: second + try size }
}

// How many characters from this digit on have to be a phone number's, so that no range begins among
// them, as one would in 06 5.55-01.23. The 03 of 12/03 begins no number.
fn dialed_size(chars: [Char], at: Int) -> Int {
  if at >= 2 and is_digit(chars[at - 2]) and not is_space(chars[at - 1]) { return 0 }
  rest = chars[at..]
  if complete_number_size(rest) is some(size) {
    return if pointed_size(rest[size - 1..]) == 1 { size } else { 0 }
  }

  if not is_international(chars[max(at - 1, 0)..at + group_size(rest)]) { return 0 }
  var size = 0
  while rest[..size].count(is_digit) < fewest_digits_abroad and group_size(rest[size..]) > 0 {
    size += pointed_size(rest[size..])
    size += gap_size(rest[size..])
  }

  size
}

// Puts bars in place of each range, so that no part of one is found as a phone number or joins
// one beside it.
pub fn without_figure_ranges(chars: [Char], ranges: [FigureRange]) -> List<Char> {
  proved require every range in ranges { is_figure_range_in(chars, range) }
  claim result.size == chars.size
  claim every at, char in result {
    char == chars[at]
      or (char == '|' and any start in 0..=at {
        any end in at + 1..=chars.size { could_be_figure_range(chars, start, end) }
      })
  }

  var marked: List<Char> = copy chars
  for range in ranges {
    for at in range.start..range.end { marked[at] = '|' }
  }

  marked
}

// Where each date of a range begins, and its size, if either has a dash. Points keep a date's
// order in Arabic, but dashes don't.
pub fn dashed_range_ends(chars: [Char], ranges: [FigureRange]) -> List<(Int, Int)> {
  proved require every range in ranges { is_figure_range_in(chars, range) }
  claim every it in result {
    0 <= it.0 < chars.size and it.1 > 0 and has_no_words(chars[it.0..], it.1)
  }

  var dates = List<(Int, Int)>()
  for range in ranges {
    ends = [(range.start, range.first_end - range.start), (range.second, range.end - range.second)]
    if ends.any(((start, size)) => chars[start..start + size].any(is_dash)) { dates.extend(ends) }
  }

  dates
}

// Whether a run is a range, and so isn't a phone number. Three digits and then four could be a
// local number, such as 555-1234.
pub fn is_left_as_range(run: [Char]) -> Bool {
  (from, to) = ends_of(run) else return false
  if run.has('.') { return is_pointed_range(from, to) }
  is_whole_number_range(run) and (from.size, to.size) != (3, 4)
}

// Whether two ends of digits and points are as long as each other, and count up. This takes what
// isn't shaped like a figure range, such as 100.5-200.5, or 12.03.27-15.03.27 with its short years.
fn is_pointed_range(from: Str, to: Str) -> Bool {
  (from + to).bytes.all(byte => byte is '0'..='9' | '.')
    and from.size == to.size
    and from < to
    and (from.has('.') or not from.starts_with("0"))
}

// Whether it's just two whole numbers and a dash, and the first is smaller and doesn't begin
// with 0. The two halves of 962-795550123 don't count.
pub fn is_whole_number_range(run: [Char]) -> Bool {
  claim if run.first() is some(first) and western(first) is '0' | '+' { not result }

  (from, to) = ends_of(run) else return false
  (from + to).bytes.all(byte => byte.is_digit())
    and not from.starts_with("0")
    and not (from.starts_with(jordan) and is_whole_jordanian(run))
    and from.pad_start(to.size, fill: '0') < to.pad_start(from.size, fill: '0')
}

fn ends_of(run: [Char]) -> (Text, Text)? {
  claim if result is some((from, _)) and western(run[0]) is '0' | '+' {
    from.size > 0 and Int(from[0]) == Int(western(run[0]))
  }

  dash = try run.find_where(is_dash)
  (in_western(run[..dash]), in_western(run[dash + 1..]))
}

// The rest is for the claims alone.

// The least that's true of a figure range, so that no number with just spaces and hyphens can pass
// for one.
spec fn could_be_figure_range(chars: [Char], start: Int, end: Int) -> Bool {
  0 <= start < end <= chars.size
    and is_figure(chars[start..], end - start)
    and any at in start..end { chars[at] == '.' or is_spaced_dash(chars, at) }
}

spec fn is_figure_range_in(chars: [Char], range: FigureRange) -> Bool {
  range.start < range.first_end < range.second < range.end
    and could_be_figure_range(chars, range.start, range.end)
}
