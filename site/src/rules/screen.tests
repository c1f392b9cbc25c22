// A plain model of the order in which a line is drawn, by Unicode's bidirectional algorithm
// (UAX #9). It knows the characters that the tests use, and an override that isn't inside another.
import ./language { Language }

// These are the standard's L, R, AL, EN, AN, ES, ET and CS, and its other neutrals.
type Class = left | right | arabic | european | eastern | sign | unit | separator | neutral

fn class_of(char: Char) -> Class {
  match char {
    'a'..='z' | 'A'..='Z' | '\u{200e}' => :left
    '\u{200f}' => :right
    '0'..='9' | '۰'..='۹' => :european
    '٠'..='٩' | '\u{66b}' | '\u{66c}' => :eastern
    '+' | '-' | '\u{2212}' => :sign
    '#' | '%' => :unit
    ',' | '.' | ':' | '/' | '،' | '\u{a0}' => :separator
    'ء'..='ي' => :arabic
    else => :neutral
  }
}

// What shows, from left to right. So an Arabic word comes out backward.
pub fn as_drawn(line: Str, language: Language) -> Text {
  own: Class = if language == :arabic { :right } else { :left }
  var chars = List<Char>(), classes = List<Class>(), are_held = List<Bool>(), is_held = false
  var pairs = List<(Int, Int)>(), open = List<Int>()
  for char in line.chars {
    if char is '\u{202d}' | '\u{202c}' {
      is_held = char == '\u{202d}'
      open.clear()
      continue
    }

    if not is_held and char is '(' | '[' { open.push(chars.size) }
    if char is ')' | ']'
        and open.find_last_where(at => chars[at] == mirrored(char)) is some(depth) {
      pairs.push((open[depth], chars.size))
      open.truncate(depth)
    }

    chars.push(char)
    are_held.push(is_held)
    classes.push(if is_held { :left } else { class_of(char) })
  }

  resolve_numbers(edit classes, own)
  resolve_neutrals(edit classes, pairs.sorted(), own)
  levels = List.filled_by(chars.size, at => match classes[at] {
    :left if own == :left and not are_held[at] => 0
    :right => 1
    else => 2
  })

  var order = List.filled_by(chars.size, at => at)
  for level in [2, 1] {
    var start = 0
    for end in 0..=order.size {
      if end < order.size and levels[order[end]] >= level { continue }
      order[start..end].reverse()
      start = end + 1
    }
  }

  drawn = order.map(at => if levels[at] == 1 { mirrored(chars[at]) } else { chars[at] })
  Text.from_chars(drawn.filter(char => char is not ('\u{200e}' | '\u{200f}')))
}

table mirrored(char: Char) -> Char {
  '('  => ')'
  ')'  => '('
  '['  => ']'
  ']'  => '['
  else => char
}

// Rules W2 to W7.
fn resolve_numbers(edit classes: List<Class>, own: Class) {
  letters = List.filled_by(
    classes.size,
    at => classes[..at].last_where(it => it is :left | :right | :arabic) else own,
  )
  for at, letter in letters {
    if classes[at] == :european and letter == :arabic { classes[at] = :eastern }
  }

  for at in 2..classes.size {
    if (classes[at - 2], classes[at - 1], classes[at]) is (:european, :sign | :separator, :european)
        | (:eastern, :separator, :eastern) {
      classes[at - 1] = classes[at]
    }
  }

  for at in 0..classes.size {
    beside = [
      classes[..at].last_where(it => it != :unit),
      classes[at..].first_where(it => it != :unit),
    ]
    if classes[at] == :unit and beside.any(it => it == :european) { classes[at] = :european }
  }

  for at, letter in letters {
    classes[at] = match classes[at] {
      :arabic => :right
      :european if letter == :left => :left
      :sign | :unit | :separator => :neutral
      else => classes[at]
    }
  }
}

// Rules N0 to N2.
fn resolve_neutrals(edit classes: List<Class>, pairs: [(Int, Int)], own: Class) {
  for (start, end) in pairs {
    inside = classes[start..end].filter_map(pull)
    if inside.is_empty() { continue }
    side = if inside.has(own) { own } else { classes[..start].filter_map(pull).last() else own }
    classes[start] = side
    classes[end] = side
  }

  for at in 0..classes.size {
    if classes[at] != :neutral { continue }
    before = classes[..at].filter_map(pull).last() else own
    after = classes[at..].filter_map(pull).first() else own
    classes[at] = if before == after { before } else { own }
  }
}

table pull(class: Class) -> Class? {
  :neutral => none
  :left    => :left
  else     => :right
}

// Chromium draws each of these so.
test "the model draws a line in the order that Chromium does" {
  for (line, drawn) in [
    ("و 079 555 0123", "0123 555 079 و"),
    ("و \u{200f}\u{202d}٠٧٩ ٥٥٥\u{202c}\u{200f} 4", "4 ٠٧٩ ٥٥٥ و"),
    ("و Tel:(06) 400 8000", "Tel:(06) 400 8000 و"),
    ("و (UN):(06) 400 8000", "400 8000 (06):(UN) و"),
    ("و (UN)+962 79", "962 79+(UN) و"),
    ("و 199-12C01234", "12C01234-199 و"),
    ("و 8.30-11.30", "11.30-8.30 و"),
    ("8.30-11.30 و", "و 8.30-11.30"),
  ] {
    expect as_drawn(line, :arabic) == drawn
  }

  expect as_drawn("At و 9:00 - 14:00", :english) == "At 14:00 - 9:00 و"
}
