// Breaks a poster's text into lines. A shared fact or a phone number always stays on one line.
import ./language { Language }
import ./wording { Span }

// Words are measured at this size of type, and their widths are scaled from there.
pub const measured_size = 100

pub data Word { text: Text, is_bold: Bool }

// `size` is the size of its type.
pub data Line { words: List<Word>, size: Int }

pub data Setting { language: Language, size: Int, is_bold: Bool, room: Int }

pub fn break_lines(spans: [Span], setting: Setting, measure: fn(Word) -> Int) -> List<Line> {
  var lines = List<Line>(), words = List<Word>(), width = 0
  for cluster in clusters(spans, setting) {
    cluster_width = cluster.words.sum(word => measure(word))
    is_full = (width + cluster_width) * setting.size > setting.room * measured_size
    if (is_full or cluster.begins_line) and not words.is_empty() {
      lines.push(fitted(replace(edit words, []), replace(edit width, 0), setting))
    }

    words.extend(cluster.words)
    width += cluster_width
  }

  if not words.is_empty() { lines.push(fitted(words, width, setting)) }
  lines
}

// What can't be broken and is too wide, such as a web address, gets smaller type.
fn fitted(take words: List<Word>, width: Int, setting: Setting) -> Line {
  Line { words, size: min(setting.size, setting.room * measured_size / max(width, 1)) }
}

// Words that have to stay together, such as the groups of a phone number and the stop after it.
data Cluster { words: List<Word> = [], begins_line: Bool = false }

fn clusters(spans: [Span], setting: Setting) -> List<Cluster> {
  var done = List<Cluster>(), open = Cluster {}
  for span in spans {
    is_whole = span.is_fact or span.is_phone
    is_bold = setting.is_bold or (is_whole and not span.could_be_range)
    for text in cut_after_spaces(span.marked(setting.language)) {
      open.words.push(Word { text: text.replace("\n", " "), is_bold })
      if not is_whole and text.bytes.last() is some(' ' | '\n') {
        done.push(replace(edit open, Cluster { begins_line: text.ends_with("\n") }))
      }
    }
  }

  done.push(open)
  done
}

fn cut_after_spaces(text: Str) -> List<Text> {
  var pieces = List<Text>(), piece = ""
  for char in text.chars {
    piece.push_char(char)
    if char is ' ' | '\n' { pieces.push(replace(edit piece, "")) }
  }

  if not piece.is_empty() { pieces.push(piece) }
  pieces
}
