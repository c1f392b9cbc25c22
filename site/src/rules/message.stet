// Writes a notice or its correction as a text message, and works out how many SMS parts that takes.
import unicode
import ./changes { Changes }
import ./corrections { as_corrected }
import ./direction { has_other_language, is_right_to_left }
import ./language { Language }
import ./notice { Block, Notice }
import ./pair { Pair, shows_nothing }
import ./versions { Edition }
import ./wording

// The GSM 03.38 alphabet. Each character of its extension takes two places.
const gsm_alphabet = "@£$¥èéùìòÇ\nØø\rÅåΔ_ΦΓΛΩΠΨΣΘΞÆæßÉ !\"#¤%&'()*+,-./0123456789:;<=>?"
  + "¡ABCDEFGHIJKLMNOPQRSTUVWXYZÄÖÑÜ§¿abcdefghijklmnopqrstuvwxyzäöñüà"

const gsm_extension = `^{}\[~]|€`

pub type Kind = full | correction

// There's no full message if every block is left out, and no correction unless something has
// changed since an earlier version.
pub fn text_of(edition: Edition, kind: Kind, language: Language) -> Text? {
  claim if kind == :full { (result is none) == edition.notice.blocks.all(is_left_out) }
  claim if kind == :full and result is some(text) { text == compose(edition.notice, language) }
  claim if kind == :correction { (result is none) == (edition.changes is none) }

  // In either language it has the opening, the blocks to give and the lines to withdraw, in order.
  claim if kind == :correction and result is some(text) and edition.changes is some(changes) {
    content(text)
      == content(opening(edition.notice, edition.number(), language))
        + to_send(changes.blocks, changes.needed)
          .flat_map(block => content_of(edition.notice, block, language))
        + withdrawn(edition.notice, changes, language)
  }

  match kind {
    :full if is_all_left_out(edition.notice) => none
    :full => compose(edition.notice, language)
    :correction => correction(edition.notice, edition.number(), try edition.changes, language)
  }
}

pub fn compose(notice: Notice, language: Language) -> Text {
  // Every line that isn't poster only is there in this language, once and in its place.
  claim content(result)
    == to_send(notice.blocks, []).flat_map(block => content_of(notice, block, language))

  sent = notice.blocks.filter_map(block => block.in_full_message())
  proof full_message_needs_nothing(notice.blocks)
  proof sends_the_right_lines(notice.blocks, [])
  paragraphs = sent.map(block => paragraph(notice, block, language))
  proof joining_keeps_content(paragraphs, "\n\n")
  proof flat_map_same(
    paragraphs,
    it => content(it),
    sent,
    block => content_of(notice, block, language),
  )
  paragraphs.join("\n\n")
}

pub fn is_all_left_out(notice: Notice) -> Bool {
  notice.blocks.all(block => block.in_full_message() is none)
}

// A title isn't counted.
pub fn count_poster_only(blocks: [Block]) -> Int {
  blocks.sum(block => block.lines.count(line => line.is_poster_only))
}

fn correction(notice: Notice, number: Int, changes: Changes, language: Language) -> Text {
  claim content(result)
    == content(opening(notice, number, language))
      + to_send(changes.blocks, changes.needed)
        .flat_map(block => content_of(notice, block, language))
      + withdrawn(notice, changes, language)

  sent = changes.sent()
  proof sends_the_right_lines(changes.blocks, changes.needed)
  given = sent.map(block => paragraph(notice, block, language))
  proof flat_map_same(given, it => content(it), sent, block => content_of(notice, block, language))
  var paragraphs = [opening(notice, number, language)] + given
  if not changes.removed.is_empty() {
    paragraphs.push(
      withdrawal(Notice { ..notice, facts: changes.earlier_facts }, changes.removed, language)
    )
  }

  proof joining_keeps_content(paragraphs, "\n\n")
  paragraphs.join("\n\n")
}

fn opening(notice: Notice, number: Int, language: Language) -> Text {
  update = match language {
    :english => "Update, version {number}"
    :arabic => notice.numerals.write("تحديث، النسخة {number}")
  }

  heading = notice.blocks.first_where(block => block.kind == :heading) else return update
  text = "{update}: {sentence(notice, heading.title, language)}"
  each_in_direction(text, language, lines_with_phones(notice, [heading.title], language))
}

table no_longer_applies(language: Language) -> Str {
  :english => "No longer applies:"
  :arabic  => "لم يعد ساريًا:"
}

fn withdrawal(notice: Notice, removed: [Pair], language: Language) -> Text {
  claim content(result)
    == content(no_longer_applies(language)) + removed.flat_map(pair => said(notice, pair, language))

  lines =
    [Text(no_longer_applies(language))] + removed.map(pair => sentence(notice, pair, language))
  with_phones = lines_with_phones(notice, removed, language).map(line => line + 1)
  proof flat_map_same(lines[1..], it => content(it), removed, pair => said(notice, pair, language))
  prove lines == [lines[0]] + lines[1..]
  proof joining_keeps_content(lines, "\n")
  each_in_direction(lines.join("\n"), language, with_phones)
}

fn paragraph(notice: Notice, block: Block, language: Language) -> Text {
  claim content(result) == content_of(notice, block, language)

  title = sentence(notice, block.title, language)
  bullet = if block.kind == :checklist { "- " } else { "" }
  proof utf8_chars_join(title, ":")
  var lines: List<Text> = [if needs_colon(block, title) { "{title}:" } else { title }]
  spec first = content(lines[0])
  for at, line in block.lines {
    invariant lines.flat_map(it => content(it))
      == first + block.lines[..at].flat_map(it => content(bullet) + said(notice, it, language))

    proof utf8_chars_join(bullet, sentence(notice, line, language))
    lines.push(bullet + sentence(notice, line, language))
  }

  proof joining_keeps_content(lines, "\n")
  each_in_direction(lines.join("\n"), language, lines_with_phones(notice, block.pairs(), language))
}

// Which lines have a phone number, counting from 0, which only matters in English. The finished
// words can't tell, since a shared number such as 911 has no shape to be found by.
fn lines_with_phones(notice: Notice, pairs: [Pair], language: Language) -> List<Int> {
  if language != :english { return [] }
  var found = List<Int>(), line = 0
  for pair in pairs {
    for span in wording.fill(pair.text.english, :english, notice.facts, notice.numerals) {
      if span.kind.is_dialed { found.push(line) }
      line += span.text.bytes.count(byte => byte == '\n')
    }

    line += 1
  }

  found
}

fn needs_colon(block: Block, title: Str) -> Bool {
  block.kind != :heading and title.char_list().last() is not some(':' | '?' | '؟')
}

fn each_in_direction(text: Str, language: Language, with_phones: [Int]) -> Text {
  claim content(result) == content(text)

  plain = text.lines()
  lines = List.filled_by(plain.size, at => in_direction(plain[at], language, with_phones.has(at)))
  proof utf8_chars_lines(text, is_content)
  proof flat_map_same(
    lines,
    it => content(it),
    text.lines(),
    it => utf8_chars(it).filter(is_content),
  )
  proof joining_keeps_content(lines, "\n")
  lines.join("\n")
}

fn sentence(notice: Notice, pair: Pair, language: Language) -> Text {
  wording.finished(pair.text.get(language), language, notice.facts, notice.numerals)
}

// A phone takes a line's direction from its first letter, which may be of the other language, as
// when an Arabic line begins with "UNHCR", or may be missing. An English line with no letters is
// only marked if it has a phone number, since a mark makes the whole message cost twice as much.
fn in_direction(line: Str, language: Language, has_phone: Bool) -> Text {
  claim content(result) == content(line)

  first_letter = line.char_list().first_where(unicode.is_letter)
  could_be_misread = match language {
    :english => has_other_language(line, :english) or (has_phone and first_letter is none)
    :arabic => not line.is_empty() and not (first_letter is some(it) and is_right_to_left(it))
  }

  if could_be_misread { direction.mark(language) + line } else { line }
}

// A text's code points, without its line breaks and the invisible marks that may begin a line.
spec fn content(text: [u8]) -> [Int] { utf8_chars(text).filter(is_content) }

spec fn is_content(code: Int) -> Bool { code is not (0xa | 0xd | 0x200e | 0x200f | 0xfeff) }

spec fn content_of(notice: Notice, block: Block, language: Language) -> [Int] {
  colon = if needs_colon(block, sentence(notice, block.title, language)) { ":" } else { "" }
  bullet = if block.kind == :checklist { "- " } else { "" }
  said(notice, block.title, language)
    + content(colon)
    + block.lines.flat_map(line => content(bullet) + said(notice, line, language))
}

spec fn is_left_out(block: Block) -> Bool {
  block.kind != :heading and block.lines.size > 0 and block.lines.all(line => line.is_poster_only)
}

// It takes no language, so a line is sent in both or in neither.
spec fn to_send(blocks: [Block], needed: [Int]) -> [Block] {
  blocks.filter(block => is_sent(block, needed)).map(block => trimmed(block, needed))
}

spec fn is_sent(block: Block, needed: [Int]) -> Bool {
  not is_left_out(block) or needed.has(block.title.id) or block.lines.any(it => needed.has(it.id))
}

// Of a block that's sent.
spec fn trimmed(block: Block, needed: [Int]) -> Block {
  is_whole = is_left_out(block) or block.lines.any(it => it.is_poster_only and needed.has(it.id))
  Block { ..block, lines: block.lines.filter(it => is_whole or not it.is_poster_only) }
}

spec fn withdrawn(notice: Notice, changes: Changes, language: Language) -> [Int] {
  if changes.removed.is_empty() { return [] }
  then = Notice { ..notice, facts: changes.earlier_facts }
  content(no_longer_applies(language))
    + changes.removed.flat_map(pair => said(then, pair, language))
}

spec fn said(notice: Notice, pair: Pair, language: Language) -> [Int] {
  typed = if language == :english { pair.text.english } else { pair.text.arabic }
  content(wording.finished(typed, language, notice.facts, notice.numerals))
}

proof fn sends_the_right_lines(blocks: [Block], needed: [Int]) {
  claim identical(blocks.filter_map(block => as_corrected(block, needed)), to_send(blocks, needed))

  if blocks.is_empty() { return }
  (earlier, last) = (blocks[..blocks.size - 1], blocks[blocks.size - 1])
  sends_the_right_lines(earlier, needed)
  prove (as_corrected(last, needed) is not none) == is_sent(last, needed)
  prove if as_corrected(last, needed) is some(sent) { identical(sent, trimmed(last, needed)) }
}

proof fn full_message_needs_nothing(blocks: [Block]) {
  claim identical(
    blocks.filter_map(block => block.in_full_message()),
    blocks.filter_map(block => as_corrected(block, [])),
  )

  if blocks.size > 0 { full_message_needs_nothing(blocks[..blocks.size - 1]) }
}

proof fn joining_keeps_content(texts: [Text], gap: Str) {
  require content(gap) == []
  claim is_utf8(texts.join(gap)) and content(texts.join(gap)) == texts.flat_map(it => content(it))

  if texts.size < 2 { return }
  earlier = texts[..texts.size - 1]
  joining_keeps_content(earlier, gap)
}

// One character that's `outside_gsm` makes the whole message UTF-16, of which less fits in a part.
pub data Cost { characters: Int, parts: Int, outside_gsm: Culprit? }

// `phone_mark` is the mark before a phone number that has no word on its line.
pub type Culprit = sign(Char) | invisible | phone_mark

pub fn cost(message: Str) -> Cost {
  chars = message.char_list()
  outside_gsm = culprit_in(chars)
  parts = if outside_gsm is none {
    count_parts(chars.map(char => if gsm_extension.contains("{char}") { 2 } else { 1 }), 160, 153)
  } else {
    count_parts(chars.map(char => if Int(char) > 0xffff { 2 } else { 1 }), 70, 67)
  }

  Cost { characters: chars.size, parts, outside_gsm }
}

// The mark comes last, since a word on its line saves nothing while anything else is outside GSM.
fn culprit_in(chars: [Char]) -> Culprit? {
  // Nobody is told to look for a character that can't be seen.
  claim if result is some(:sign(char)) { not shows_nothing(char) }

  if chars.first_where(char => not is_in_gsm(char) and not shows_nothing(char)) is some(sign) {
    return :sign(sign)
  }

  others = chars.filter(char => not is_in_gsm(char))
  if others.is_empty() { return none }
  if others.all(char => "{char}" == direction.mark(:english)) { :phone_mark } else { :invisible }
}

fn is_in_gsm(char: Char) -> Bool { (gsm_alphabet + gsm_extension).contains("{char}") }

// Each part of a long message loses some room to a header, and no character is split between two.
fn count_parts(sizes: [Int], room_alone: Int, room_in_part: Int) -> Int {
  if sizes.sum() <= room_alone { return min(sizes.size, 1) }

  var parts = 1, used = 0
  for size in sizes {
    if used + size > room_in_part {
      parts += 1
      used = 0
    }

    used += size
  }

  parts
}
