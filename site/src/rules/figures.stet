// A figure is a time, a date or an amount. This knows them by their shapes, so that no part of one
// is taken for a phone number.
import ./dialing { complete_number_size }
import ./digits { is_digit }
import ./groups {
  ends_in_digit, gap_size, group_size, in_western, is_dash, is_figure_mark, is_space, with_dashes,
}

const longest_date = "31/12/2027".size

// How many characters at the start are a time, a date or an amount, such as 9:30, 4/3/2027 or
// 10,000. No part of one belongs to a phone number beside it.
pub fn figure_size(chars: [Char]) -> Int {
  claim ends_in_digit(chars, result)
  claim if result > 0 {
    is_digit(chars[0]) and any at in 0..result { is_figure_mark(chars[at]) }
  }

  var size = 0
  for at, char in chars {
    if is_digit(char) {
      size = at + 1
    } else if at == 0 or char is not (':' | '/' | ',' | '\u{66b}' | '\u{66c}') {
      break
    }
  }

  // Any other slash, or a mark after a long group, is more likely in or between phone numbers.
  first_mark = chars[..size].find_where(char => not is_digit(char)) else return 0
  if is_date(chars[..size]) or (chars[first_mark] != '/' and first_mark <= 3) { size } else { 0 }
}

// Whether the start is a figure that can't be read as the end of a phone number. 4/03/2012 345 can,
// with another number after it.
pub fn is_time_or_full_date(chars: [Char]) -> Bool {
  figure = chars[..figure_size(chars)]
  if not is_date(figure) { return figure.has(':') }
  rest = chars[figure.size..]
  is_year(figure.last_items(4)) and group_size(rest[gap_size(rest)..]) != 3
}

fn is_date(figure: [Char]) -> Bool {
  if figure.size > longest_date { return false }
  [first, month, last] = figure.split_where(char => char == '/') else return false
  month.size <= 2
    and if is_year(first) {
      last.size <= 2
    } else {
      first.size <= 2 and (last.size == 2 or is_year(last))
    }
}

// A date such as 04-03-2027 has the shape of a phone number, but nobody dials it.
pub fn is_dashed_date(chars: [Char]) -> Bool {
  if chars.size > longest_date or chars.all(is_digit) { return false }
  is_date(with_dashes(chars).map(char => if is_dash(char) { '/' } else { char }))
}

// The size of a day, a month and a four-digit year at the start, parted by points or dashes.
pub fn full_date_size(chars: [Char]) -> Int? {
  claim if result is some(size) { is_figure(chars, size) }

  var sizes: List<Int> = [group_size(chars)], size = group_size(chars)
  for _ in 0..2 {
    if chars.get(size) is not some(mark) or not (mark == '.' or is_dash(mark)) { return none }
    group = group_size(chars[size + 1..])
    sizes.push(group)
    size += 1 + group
  }

  is_shaped = sizes is [1..=2, 1..=2, 4] or (sizes is [4, 1..=2, 1..=2] and is_year(chars[..4]))
  if is_shaped and pointed_size(chars[size - 1..]) == 1 { size } else { none }
}

// How many characters at the start are a date in two parts, such as 15/3 or 03/2027.
pub fn short_date_size(chars: [Char]) -> Int {
  claim ends_in_digit(chars, result)
  claim if result > 0 {
    is_digit(chars[0]) and any at in 0..result { is_figure_mark(chars[at]) }
  }

  slash = group_size(chars)
  if slash is not 1..=2 or chars.get(slash) != '/' { return 0 }

  // Either part could be an area prefix.
  if [0, slash + 1].any(at => complete_number_size(chars[at..]) is not none) { return 0 }

  second = chars[slash + 1..].first_items(group_size(chars[slash + 1..]))
  if second.size is 1..=2 or is_year(second) { slash + 1 + second.size } else { 0 }
}

// The first range is for the Hijri calendar.
fn is_year(group: [Char]) -> Bool {
  in_western(group).parse_digits(10) is some(1400..=1499 | 1900..=2099)
}

// The size of one or two digits, a point, and two or three digits, at the start.
pub fn decimal_size(chars: [Char]) -> Int? {
  claim if result is some(size) {
    is_figure(chars, size) and any at in 0..size { chars[at] == '.' }
  }

  point = group_size(chars)
  if point is not 1..=2 or chars.get(point) != '.' { return none }
  fraction = group_size(chars[point + 1..])
  size = point + 1 + fraction
  if fraction is 2..=3 and pointed_size(chars) == size { size } else { none }
}

// How many characters at the start are digits, and the points between them.
pub fn pointed_size(chars: [Char]) -> Int {
  var size = group_size(chars)
  while chars.get(size) == '.' and group_size(chars[size + 1..]) > 0 {
    size += 1 + group_size(chars[size + 1..])
  }

  size
}

// Whether it's just one or two digits, a space and three digits.
pub fn is_spaced_amount(run: [Char]) -> Bool {
  first = group_size(run)
  first is 1..=2
    and run.size == first + 4
    and is_space(run[first])
    and group_size(run[first + 1..]) == 3
}

// The rest is for the claims alone.

// Whether the first `size` characters go from a digit to a digit, with no word between.
pub spec fn is_figure(chars: [Char], size: Int) -> Bool {
  size > 0 and is_digit(chars[0]) and ends_in_digit(chars, size)
}
