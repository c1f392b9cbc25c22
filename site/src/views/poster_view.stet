// Draws the poster. It's styled by attributes alone, so that it looks the same outside the page.
import icons { Icon }
import ../press
import ../rules/language { Language }
import ../rules/lines { Line }
import ../rules/notice { BlockKind, Ink }
import ../rules/poster {
  Poster, Row, foot_line_height, label, label_height, left_edge, sheet_width, small_type,
}

pub table color_of(ink: Ink) -> Literal {
  :teal  => "#0b5d5b"
  :blue  => "#17498f"
  :red   => "#a32a1f"
  :black => "#1b1b1b"
}

pub table icon_of(kind: BlockKind) -> icons.Drawing {
  :heading   => icons.megaphone
  :schedule  => icons.calendar_clock
  :address   => icons.map_pin
  :checklist => icons.clipboard_check
}

pub view PosterView(sheet: Poster, ...svg) {
  <svg
    viewBox="0 0 {sheet_width} {sheet.height}"
    width={sheet_width}
    height={sheet.height}
    font-family={press.fonts}
    text-rendering="geometricPrecision"
    color={color_of(sheet.edition.notice.ink)}
    ...
  >
    <rect width={sheet_width} height={sheet.height} fill="white"/>
    for placed in sheet.rows key placed.row.id {
      <g data-line={placed.row.id} transform="translate(0 {placed.top})">
        <Backdrop row={placed.row}/>
        for language in Language.all {
          <Cell row={placed.row} language={language}/>
          if placed.row.is_labelled { <Label row={placed.row} language={language}/> }
        }
      </g>
    }
    for at, line in sheet.foot key at {
      for language in Language.all {
        <text
          class="foot"
          lang={language.code}
          x={left_edge(language, 0)}
          y={sheet.foot_top() + at * foot_line_height + small_type}
          direction={language.direction}
          font-size={small_type}
          fill="#1b1b1b"
        >
          {line.get(language)}
        </text>
      }
    }
    <rect y={sheet.height - 44} width={sheet_width} height="44" fill="currentColor"/>
    if sheet.is_draft { <DraftStamp middle={sheet.height / 2}/> }
  </svg>
}

view Backdrop(row: Row) {
  if row.kind == :heading {
    // Neighboring bands overlap a little, or a hairline would show between them.
    <rect width={sheet_width} height={row.height() + 6} fill="currentColor"/>
  } else if row.kind == :schedule {
    <rect width={sheet_width} height={row.height() + 6} fill="#f6f1e7"/>
  } else if row.style == :title {
    <rect width={sheet_width} height="6" fill="#ece6d9"/>
  }
  <rect x={sheet_width / 2 - 2} width="4" height={row.height()} fill="#b9b2a3" opacity="0.45"/>
  if row.is_unfinished {
    <rect
      class="unfinished"
      x="60"
      y={row.above - 8}
      width={sheet_width - 120}
      height={row.height() - row.above - row.below + 16}
      rx="18"
      fill="#f5a623"
      fill-opacity="0.18"
      stroke="#d98a00"
      stroke-width="5"
      stroke-dasharray="20 14"
    />
  }
}

view Cell(row: Row, language: Language) {
  <g class={language.name} lang={language.code} transform="translate(0 {row.above})">
    if row.style == :title {
      <Emblem row={row} language={language}/>
    } else if row.kind == :checklist {
      <rect
        class="box"
        x={left_edge(language, row.size / 3, width: row.size)}
        y={row.size / 5}
        width={row.size}
        height={row.size}
        rx="10"
        fill="none"
        stroke="currentColor"
        stroke-width="6"
      />
    }
    for at, line in row.lines.get(language) key at {
      <TextLine
        row={row}
        language={language}
        line={line}
        baseline={at * row.line_height() + row.size}
      />
    }
  </g>
}

// A solid tag above the line and a bar beside it, which need no colour to stand out.
view Label(row: Row, language: Language) {
  (ink, paper): (Literal, Literal) = if row.kind == :heading {
    ("white", "#1b1b1b")
  } else {
    ("#1b1b1b", "white")
  }

  (width, height) = (small_type * 6, small_type * 3 / 2)

  <g
    class="label"
    lang={language.code}
    transform="translate(0 {row.above - label_height})"
    fill={ink}
  >
    <rect
      x={left_edge(language, -36, width: 12)}
      width="12"
      height={row.height() - row.above - row.below + label_height}
    />
    <rect x={left_edge(language, -36, width: width)} width={width} height={height} rx="8"/>
    <text
      x={left_edge(language, width / 2 - 36)}
      y={small_type + 3}
      text-anchor="middle"
      font-size={small_type}
      font-weight="700"
      fill={paper}
    >
      {label(language)}
    </text>
  </g>
}

view Emblem(row: Row, language: Language) {
  side = row.line_height()
  left = left_edge(language, 0, width: side)

  <rect x={left} width={side} height={side} rx={side / 4} fill="currentColor"/>
  <svg
    x={left + side / 6}
    y={side / 6}
    width={side * 2 / 3}
    height={side * 2 / 3}
    viewBox="0 0 24 24"
    font-size="24"
    color="white"
  >
    <Icon name={icon_of(row.kind)} width="24" height="24"/>
  </svg>
}

view TextLine(row: Row, language: Language, line: Line, baseline: Int) {
  <text
    x={left_edge(language, row.indent)}
    y={baseline}
    direction={language.direction}
    font-size={line.size}
    fill={match row.style {
      :headline | :lead => "white"
      :title => "currentColor"
      :plain => "#1b1b1b"
    }}
  >
    for at, word in line.words key at {
      <tspan font-weight={if word.is_bold { 700 } else { 400 }}>
        {word.text}
      </tspan>
    }
  </text>
}

// This is in the drawing itself, so that the browser's own Print can't get around it.
view DraftStamp(middle: Int) {
  <text
    class="stamp"
    transform="translate({sheet_width / 2} {middle}) rotate(-32)"
    text-anchor="middle"
    font-size="270"
    font-weight="700"
    fill="#c2410c"
    opacity="0.24"
  >
    "DRAFT · مسودة"
  </text>
}
