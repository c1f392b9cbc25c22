// Breaks a poster's text into lines. A shared fact or a phone number always stays on one line.
import ./language { Language }
import ./spans { Span }

// Words are measured at this size of type, and their widths are scaled from there.
pub const measured_size = 100

pub data Word { text: Text, is_bold: Bool }

// `size` is the size of its type.
pub data Line { words: List<Word>, size: Int }

pub data Setting { language: Language, size: Int, is_bold: Bool, room: Int }

pub fn break_lines(spans: [Span], setting: Setting, measure: fn(Word) -> Int) -> List<Line> {
  // No character is lost, added or moved, though a line break becomes a space.
  claim text_of(result) == on_one_line(spans.flat_map(span => span.written(setting.language)))

  // A fact or a phone number is never split, which would part a number from its direction marks.
  claim every span in spans { is_unbroken(span, result, setting.language) }
  claim every line in result { line.size <= setting.size }

  var lines = List<Line>(), words = List<Word>(), width = 0
  all = clusters(spans, setting)
  for at, cluster in all {
    invariant text_of(lines) + joined(words) == all[..at].flat_map(it => joined(it.words))
    invariant every span in spans {
      every i in 0..at {
        if must_stay_whole(span) and has_span(all[i].words, span, setting.language) {
          has_span(words, span, setting.language)
            or any line in lines { has_span(line.words, span, setting.language) }
        }
      }
    }

    cluster_width = cluster.words.sum(word => measure(word))
    is_full = (width + cluster_width) * setting.size > setting.room * measured_size
    if (is_full or cluster.begins_line) and not words.is_empty() {
      lines.push(fitted(replace(edit words, []), replace(edit width, 0), setting))
    }

    words.extend(cluster.words)
    width += cluster_width
  }

  if not words.is_empty() { lines.push(fitted(words, width, setting)) }
  lines
}

// What can't be broken and is too wide, such as a web address, gets smaller type.
fn fitted(take words: List<Word>, width: Int, setting: Setting) -> Line {
  Line { words, size: min(setting.size, setting.room * measured_size / max(width, 1)) }
}

// Words that have to stay together, such as the groups of a phone number and the stop after it.
data Cluster { words: List<Word> = [], begins_line: Bool = false }

fn clusters(spans: [Span], setting: Setting) -> List<Cluster> {
  claim result.flat_map(cluster => joined(cluster.words))
    == on_one_line(spans.flat_map(span => span.written(setting.language)))
  claim every span in spans {
    if must_stay_whole(span) {
      any cluster in result { has_span(cluster.words, span, setting.language) }
    }
  }

  var done = List<Cluster>(), open = Cluster {}
  for at, span in spans {
    invariant done.flat_map(it => joined(it.words)) + joined(open.words)
      == on_one_line(spans[..at].flat_map(it => it.written(setting.language)))
    invariant every i in 0..at { is_kept(done, open, spans[i], setting.language) }

    is_whole = span.kind.stays_whole()
    is_bold = setting.is_bold or span.kind.is_bold
    pieces = cut_after_spaces(span.marked(setting.language))
    spec earlier = done.flat_map(it => joined(it.words)) + joined(open.words)
    spec opening = joined(open.words)
    for count, text in pieces {
      invariant done.flat_map(it => joined(it.words)) + joined(open.words)
        == earlier + on_one_line(pieces[..count].flat_map(it => it.bytes))
      invariant every i in 0..at { is_kept(done, open, spans[i], setting.language) }
      invariant if is_whole {
        joined(open.words) == opening + on_one_line(pieces[..count].flat_map(it => it.bytes))
      }

      word = Word { text: text.replace("\n", " "), is_bold }
      proof spans_outlast_joining(open.words, [word], setting.language)
      open.words.push(word)
      if not is_whole and text.bytes.last() is some(' ' | '\n') {
        done.push(replace(edit open, Cluster { begins_line: text.ends_with("\n") }))
      }
    }

    prove if is_whole {
      appears_at(joined(open.words), on_one_line(span.written(setting.language)), opening.size)
    }
  }

  done.push(open)
  done
}

fn cut_after_spaces(text: Str) -> List<Text> {
  claim result.flat_map(piece => piece.bytes) == text.bytes

  var pieces = List<Text>(), piece = ""
  for char in text.chars {
    invariant pieces.flat_map(it => it.bytes) + piece.bytes + _rest.bytes == text.bytes

    piece.push_char(char)
    if char is ' ' | '\n' { pieces.push(replace(edit piece, "")) }
  }

  if not piece.is_empty() { pieces.push(piece) }
  pieces
}

pub spec fn text_of(lines: [Line]) -> [u8] { lines.flat_map(line => joined(line.words)) }
spec fn joined(words: [Word]) -> [u8] { words.flat_map(word => word.text.bytes) }

pub spec fn on_one_line(text: [u8]) -> [u8] {
  text.map(byte => if byte == '\n' { ' ' } else { byte })
}

pub spec fn is_unbroken(span: Span, lines: [Line], language: Language) -> Bool {
  if must_stay_whole(span) {
    any line in lines { has_span(line.words, span, language) }
  }
}

spec fn must_stay_whole(span: Span) -> Bool {
  (span.kind.is_shared or span.kind.is_held) and not span.text.is_empty()
}

spec fn has_span(words: [Word], span: Span, language: Language) -> Bool {
  joined(words).contains(on_one_line(span.written(language)))
}

spec fn is_kept(done: [Cluster], open: Cluster, span: Span, language: Language) -> Bool {
  if must_stay_whole(span) {
    has_span(open.words, span, language) or any it in done { has_span(it.words, span, language) }
  }
}

proof fn spans_outlast_joining(first: [Word], second: [Word], language: Language) {
  claim every span: Span {
    if has_span(first, span, language) or has_span(second, span, language) {
      has_span(first + second, span, language)
    }
  }
}
