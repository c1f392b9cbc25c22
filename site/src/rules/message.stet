// Writes a notice as a text message, and works out how many SMS parts that takes.
import ./direction { is_right_to_left }
import ./language { Language }
import ./notice { Block, Notice }
import ./pair { Pair }
import ./wording

// The GSM 03.38 alphabet. Each character of its extension takes two places.
const gsm_alphabet = "@£$¥èéùìòÇ\nØø\rÅåΔ_ΦΓΛΩΠΨΣΘΞÆæßÉ !\"#¤%&'()*+,-./0123456789:;<=>?"
  + "¡ABCDEFGHIJKLMNOPQRSTUVWXYZÄÖÑÜ§¿abcdefghijklmnopqrstuvwxyzäöñüà"

const gsm_extension = `^{}\[~]|€`

pub fn compose(notice: Notice, language: Language) -> Text {
  notice.blocks.map(block => paragraph(notice, block, language)).join("\n\n")
}

fn paragraph(notice: Notice, block: Block, language: Language) -> Text {
  title = sentence(notice, block.title, language)
  needs_colon = block.kind != :heading and title.char_list().last() is not some(':' | '?' | '؟')
  bullet = if block.kind == :checklist { "- " } else { "" }
  var lines: List<Text> = [if needs_colon { "{title}:" } else { title }]
  for line in block.lines { lines.push(bullet + sentence(notice, line, language)) }
  lines.join("\n").lines().map(line => in_direction(line, language)).join("\n")
}

fn sentence(notice: Notice, pair: Pair, language: Language) -> Text {
  wording.finished(pair.text.get(language), language, notice.facts, notice.numerals)
}

// A phone takes a line's direction from its first letter, which may be of the other language, as
// when an Arabic line begins with "UNHCR".
fn in_direction(line: Str, language: Language) -> Text {
  chars = line.char_list()
  could_be_misread = match language {
    :english => chars.any(is_right_to_left)
    :arabic => chars.any(char => char is 'a'..='z' | 'A'..='Z')
  }

  if could_be_misread { direction.mark(language) + line } else { line }
}

// One character that's `outside_gsm` makes the whole message UTF-16, of which less fits in a part.
pub data Cost { characters: Int, parts: Int, outside_gsm: Char? }

pub fn cost(message: Str) -> Cost {
  chars = message.char_list()
  outside_gsm = chars.first_where(char => not (gsm_alphabet + gsm_extension).contains("{char}"))
  parts = if outside_gsm is none {
    count_parts(chars.map(char => if gsm_extension.contains("{char}") { 2 } else { 1 }), 160, 153)
  } else {
    count_parts(chars.map(char => if Int(char) > 0xffff { 2 } else { 1 }), 70, 67)
  }

  Cost { characters: chars.size, parts, outside_gsm }
}

// Each part of a long message loses some room to a header, and no character is split between two.
fn count_parts(sizes: [Int], room_alone: Int, room_in_part: Int) -> Int {
  if sizes.sum() <= room_alone { return min(sizes.size, 1) }

  var parts = 1, used = 0
  for size in sizes {
    if used + size > room_in_part {
      parts += 1
      used = 0
    }

    used += size
  }

  parts
}
