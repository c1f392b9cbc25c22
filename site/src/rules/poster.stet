// Lays a notice out on an A4 sheet, with English on the left and Arabic on the right. Lengths are
// in tenths of a millimeter.
import ./facts { short_date }
import ./language { Both, Language, for_both, texts }
import ./lines { Line, Setting, Word, break_lines, is_unbroken, on_one_line, text_of }
import ./notice { Block, BlockKind, Notice }
import ./pair { Pair }
import ./review
import ./versions { Edition }
import ./wording

pub const sheet_width = 2100
pub const sheet_height = 2970
pub const column_width = 890
const margin = 110

// How far the foot reaches into the bottom margin.
const foot_drop = 44

// The sizes of type to try, as percentages of each style's own.
const scales = [120, 110, 100, 92, 84, 76, 68, 60]

// This is just under the last of those, so only a line that had to be squeezed is smaller.
const smallest_readable = 30

pub table Style | size: Int | indent: Int | padding: Int | is_bold: Bool {
  headline      | 112       | 0           | 14           | true
  lead          | 52        | 0           | 12           | false
  title         | 64        | 116         | 18           | true
  plain         | 52        | 116         | 12           | false
}

const block_padding = 44
const heading_padding = 100
const most_extra_padding = 30

// A label and the foot are the same size on every poster, so that they can always be read.
pub const small_type = 36
pub const label_height = 62
pub const foot_line_height = 50

pub table label(language: Language) -> Str {
  :english => "Changed"
  :arabic  => "تغيير"
}

// A pair as it's set in type. `above` and `below` are the space around its text, and a label goes
// at the bottom of the space above.
pub data Row {
  id: Int,
  kind: BlockKind,
  style: Style,
  size: Size,
  indent: Int,
  above: Size,
  below: Size,
  lines: Both<List<Line>>,
  is_unfinished: Bool,
  is_labelled: Bool,
}

pub fn Row.line_height(self) -> Int {
  claim result >= @size

  @size + @size * 2 / 5
}

pub fn Row.height(self) -> Int {
  @above + max(@lines.english.size, @lines.arabic.size) * @line_height() + @below
}

// A row has just one top, which is how partners stay level.
pub data Placed { row: Row, top: Int }

// Only `lay_out` makes one, so it always shows its `edition`. `height` is more than a sheet's only
// if the smallest type doesn't fit.
pub type Poster {
  pub readonly edition: Edition,
  pub readonly rows: List<Placed>,
  pub readonly foot: List<Both<Text>>,
  pub readonly height: Int,
  pub readonly is_draft: Bool,
}

pub fn Poster.foot_top(self) -> Int { @height - margin - @foot.size * foot_line_height + foot_drop }

pub type Crowding = too_long | too_wide

// Says why some of the type will be too small to read, if it will.
pub fn Poster.crowding(self) -> Crowding? {
  // Unless there's a warning, the poster fits an A4 sheet, and all of its type is 3 mm or more.
  claim (result is none)
    == (@height <= sheet_height and every placed in @rows {
      every line in placed.row.lines.english + placed.row.lines.arabic { line.size >= 30 }
    })

  if @height > sheet_height { return :too_long }
  is_tiny = @rows.any(
    placed => Language.all.any(
      language => placed.row.lines.get(language).any(line => line.size < smallest_readable)
    )
  )

  if is_tiny { :too_wide } else { none }
}

// Returns the left edge of something that's `inset` from where this language's lines begin.
pub fn left_edge(language: Language, inset: Int, width: Int = 0) -> Int {
  match language {
    :english => margin + inset
    :arabic => sheet_width - margin - inset - width
  }
}

// Folded down the middle, each thing lands on its partner, and nothing in a column crosses the
// fold.
pub proof fn columns_mirror(inset: u16, width: u16) {
  claim left_edge(:english, inset, width: width) + left_edge(:arabic, inset, width: width) + width
    == sheet_width
  claim if Int(inset) + width <= column_width {
    left_edge(:arabic, inset, width: width) > sheet_width / 2
  }
}

// Uses the largest type that fits the sheet.
pub fn lay_out(edition: Edition, measure: fn(Word) -> Int) -> Poster {
  claim result.edition == edition
  claim result.is_draft == not edition.is_final

  // Every line has one row, in order, which holds both of its languages and nothing else, and is
  // labelled just if it has changed.
  claim are_rows_of(result.rows.map(placed => placed.row), edition.notice.in_order(), edition)

  // However much longer one language runs, the next row begins below both, and none leaves the
  // sheet.
  claim every at, placed in result.rows {
    every language: Language {
      0 <= placed.top
        and text_bottom(placed, language) <= (result.rows.get(at + 1)?.top else result.height)
    }
  }

  // The foot is below every line, and only a posted version that isn't a draft has one.
  claim if result.rows.last() is some(placed) {
    every language: Language { text_bottom(placed, language) <= result.foot_top() }
  }

  claim result.foot.is_empty() == (result.is_draft or not edition.is_posted())

  foot = foot_of(edition)
  foot_height = foot.size * foot_line_height
  var rows = set_rows(edition, scales[0], measure)
  for scale in scales[1..] {
    invariant are_rows_of(rows, edition.notice.in_order(), edition)

    if height_of(rows) + foot_height <= sheet_height { break }
    rows = set_rows(edition, scale, measure)
  }

  spread(edit rows, sheet_height - foot_height)
  Poster {
    edition,
    rows: stack(rows),
    foot,
    height: max(height_of(rows) + foot_height, sheet_height),
    is_draft: not edition.is_final,
  }
}

fn foot_of(edition: Edition) -> List<Both<Text>> {
  date = edition.posted_on else return []
  if not edition.is_final { return [] }
  number = edition.number()
  posted = texts(
    "Version {number}, posted {short_date(date, :english)}",
    edition.notice.numerals.write("النسخة {number}، نُشرت في {short_date(date, :arabic)}"),
  )

  if number == 1 { return [posted] }
  [posted, texts("Replaces earlier versions", "تحل محل النسخ السابقة")]
}

fn height_of(rows: [Row]) -> Int { rows.sum(row => row.height()) + margin }

// Shares spare height among the rows, though not so much that a short notice falls apart.
fn spread(edit rows: List<Row>, room: Int) {
  claim rows.size == (old rows).size
  claim every at, row in rows {
    row == Row { ..(old rows)[at], above: row.above, below: row.below }
  }

  if rows.is_empty() { return }
  extra = ((room - height_of(rows)) / (2 * rows.size)).clamp(0, most_extra_padding)
  for edit row in rows {
    row.above += extra
    row.below += extra
  }
}

fn stack(rows: [Row]) -> List<Placed> {
  claim result.map(placed => placed.row) == rows
  claim every at, placed in result { placed.top == rows[..at].sum(row => row.height()) }
  claim every at in 1..result.size {
    every language: Language { text_bottom(result[at - 1], language) <= result[at].top }
  }

  var placed = List<Placed>(), top = 0
  for row in rows {
    placed.push(Placed { row, top })
    top += row.height()
  }

  placed
}

spec fn text_bottom(placed: Placed, language: Language) -> Int {
  placed.top + placed.row.above + placed.row.lines.get(language).size * placed.row.line_height()
}

spec fn are_rows_of(rows: [Row], pairs: [Pair], edition: Edition) -> Bool {
  rows.size == pairs.size and every at, row in rows { is_row_of(row, pairs[at], edition) }
}

spec fn is_row_of(row: Row, pair: Pair, edition: Edition) -> Bool {
  row.id == pair.id
    and row.is_labelled == edition.labels(pair.id)
    and is_setting_of(row.lines.english, pair.text.english, :english, edition.notice)
    and is_setting_of(row.lines.arabic, pair.text.arabic, :arabic, edition.notice)
    and every line in row.lines.english + row.lines.arabic { line.size <= row.size }
}

// The lines have all of the finished text, and no fact or phone number is split between two.
spec fn is_setting_of(set: [Line], text: Str, language: Language, notice: Notice) -> Bool {
  opaque

  spans = wording.fill(text, language, notice.facts, notice.numerals)
  text_of(set) == on_one_line(spans.flat_map(span => span.written(language)))
    and every span in spans { is_unbroken(span, set, language) }
}

fn set_rows(edition: Edition, scale: Int, measure: fn(Word) -> Int) -> List<Row> {
  claim are_rows_of(result, edition.notice.in_order(), edition)

  notice = edition.notice
  var rows = List<Row>()
  for at, block in notice.blocks {
    invariant are_rows_of(rows, notice.blocks[..at].flat_map(it => [it.title] + it.lines), edition)

    rows.append(set_block(edition, block, scale, measure))
  }

  rows
}

fn set_block(edition: Edition, block: Block, scale: Int, measure: fn(Word) -> Int) -> List<Row> {
  claim are_rows_of(result, [block.title] + block.lines, edition)

  is_heading = block.kind == :heading
  var rows = List<Row>()
  for at, pair in block.pairs() {
    rows.push(set_row(edition, block.kind, pair, style_of(is_heading, at == 0), scale, measure))
  }

  padding = if is_heading { heading_padding } else { block_padding * scale / 100 }
  rows[0].above += padding
  rows[rows.size - 1].below += padding
  rows
}

table style_of(is_heading: Bool, is_title: Bool) -> Style {
  true  | true  => :headline
  true  | false => :lead
  false | true  => :title
  false | false => :plain
}

fn set_row(
  edition: Edition,
  kind: BlockKind,
  pair: Pair,
  style: Style,
  scale: Int,
  measure: fn(Word) -> Int,
) -> Row {
  claim is_row_of(result, pair, edition)

  notice = edition.notice
  size = style.size * scale / 100
  indent = style.indent * scale / 100
  padding = style.padding * scale / 100
  both = for_both(language => {
    setting = Setting { language, size, is_bold: style.is_bold, room: column_width - indent }
    set_text(pair.text.get(language), notice, setting, measure)
  })

  is_unfinished = not review.problems(pair, notice.facts).is_empty()
  is_labelled = edition.labels(pair.id)
  Row {
    id: pair.id,
    kind,
    style,
    size,
    indent,
    above: if is_labelled { padding + label_height } else { padding },
    below: padding,
    lines: both,
    is_unfinished,
    is_labelled,
  }
}

fn set_text(text: Str, notice: Notice, setting: Setting, measure: fn(Word) -> Int) -> List<Line> {
  claim is_setting_of(result, text, setting.language, notice)
  claim every line in result { line.size <= setting.size }

  break_lines(wording.fill(text, setting.language, notice.facts, notice.numerals), setting, measure)
}
