import ./digits { Numerals }
import ./helpers { example, gate }
import ./language { texts }
import ./notice { BlockKind, Change }
import ./shelf { Shelf }

// These go through a shelf, as the page's do, so that no id is used twice.
fn after(notice: Notice, changes: [Change]) -> Notice {
  var shelf = Shelf(notice)
  for change in changes { shelf.change(1, it => it.apply(change)) }
  shelf.find(1).notice
}

fn writing(id: Int, english: Str, arabic: Str) -> List<Change> {
  [:write(id, :english, english), :write(id, :arabic, arabic), :confirm(id, texts(english, arabic))]
}

// The ids of what's labelled, of the blocks that are given, and of the lines that no longer apply.
fn outcome(was: Notice, changes: [Change]) -> (List<Int>, List<Int>, List<Int>)? {
  found = try compare(was, after(was, changes))
  (found.labelled, found.blocks.map(block => block.title.id), found.removed.map(pair => pair.id))
}

test "colour, numerals, a switch, an unused fact and words that are put back aren't changes" {
  unused = Fact { kind: :date, names: texts("last day", "آخر يوم"), entry: "2027-03-10" }
  changes: List<Change> = each(
    [:set_ink(:red), :set_numerals(:western), :add_fact(unused)],
    [:set_poster_only(gate, true)],
    [:enter_fact("opens", "10:00"), :enter_fact("opens", "09:00")],
    writing(4, " Tuesday 9 March 2027", "الثلاثاء ٩ آذار ٢٠٢٧") + [:set_numerals(:western)],
    [:remove(11), :add_line(9)]
      + writing(12, "ID for everyone over 18", "إثبات شخصية لكل من تجاوز ١٨ عامًا"),
  )
  expect outcome(example(), changes) is none
    and not has_changed(example(), after(example(), changes))
}

test "an edit gives its block, in whichever language it's made, and removes nothing" {
  expect outcome(example(), writing(gate, "Gate 6", "البوابة ٦")) == ([gate], [6], [])
  expect outcome(example(), [:write(10, :arabic, "وثيقة التسجيل")]) == ([10], [9], [])
  expect outcome(example(), [:enter_fact("opens", "10:00")]) == ([5], [3], [])
}

test "a line that takes a removed one's place is new" {
  changes: List<Change> = [:remove(11), :add_line(9)] + writing(12, "Card", "بطاقة")
  expect outcome(example(), changes) == ([12], [9], [11])
}

test "moving or removing lines labels their title, and moving a block gives them all" {
  expect outcome(example(), [:move(5, 4)]) == ([3], [3], [])
  expect outcome(example(), [:remove(10)]) == ([9], [9], [10])
  expect outcome(example(), [:remove(6)]) == ([], [], [6, 7, 8])
  expect outcome(example(), [:move(9, 6)]) == ([], [1, 3, 9, 6], [])
}

// The example, with more days: block 12 for a Wednesday afternoon, and 15 for Tuesday's.
fn three_sessions(kind: BlockKind = :schedule) -> Notice {
  after(
    example(),
    [:add_block(kind), :add_line(12), :add_block(kind), :add_line(15)]
      + writing(13, "Wednesday", "الأربعاء")
      + writing(14, "Afternoon", "بعد الظهر")
      + writing(16, `{date}`, `{التاريخ}`)
      + writing(17, "Afternoon", "عصرًا"),
  )
}

test "a removed line is left out if its words are still a line in either language" {
  expect outcome(three_sessions(kind: :address), [:remove(12)]) == ([], [], [13])
  expect outcome(three_sessions(), [:remove(14)]) == ([12], [12], [])
}

test "every block is given if nothing else would say that one has gone" {
  expect outcome(three_sessions(kind: :address), [:remove(15)]) == ([], [1, 3, 6, 9, 12], [])
}

test "a cancelled session is listed whole, and those that share a line with it are given" {
  expect outcome(three_sessions(), [:remove(12)]) == ([], [15], [12, 13, 14])
  expect outcome(three_sessions(), [:remove(15)]) == ([], [3, 12], [15, 16, 17])
  expect outcome(three_sessions(), [:remove(3), :remove(15)]) == ([], [12], [3, 4, 5, 15, 16, 17])
}

test "a session isn't cancelled if one block has all its lines, whatever their titles" {
  was = after(three_sessions(), writing(13, `{date}`, `{التاريخ}`))
  expect outcome(was, [:remove(15)]) == ([], [1, 3, 6, 9, 12], [])
  expect outcome(after(was, writing(15, "Later", "لاحقًا")), [:remove(15)]) == ([], [], [15])
}

test "a line is labelled though another block had its new words" {
  expect outcome(three_sessions(), writing(13, `{date}`, `{التاريخ}`)) == ([13], [12], [])
}

// The ids of the titles and lines that are sent, and of those that no longer apply.
fn sent(was: Notice, poster_only: [Int], changes: [Change]) -> (List<Int>, List<Int>)? {
  switches = poster_only.map(id => Change.set_poster_only(id, true))
  found = try compare(was, after(was, changes + switches))
  (found.sent().flat_map(block => block.pairs()).map(it => it.id), found.removed.map(it => it.id))
}

test "a correction leaves out a poster-only line, unless one in its block is edited, new or moved" {
  expect sent(example(), [8], writing(gate, "Gate 6", "البوابة ٦")) == ([6, gate], [])
  expect sent(example(), [gate, 8], [:write(gate, :arabic, "البوابة ٦")]) == ([6, gate, 8], [])
  expect sent(example(), [4, 5], [:enter_fact("opens", "10:00")]) == ([3, 4, 5], [])
  new_line: List<Change> = [:add_line(9)] + writing(12, "Card", "بطاقة")
  expect sent(example(), [10, 12], new_line) == ([9, 10, 11, 12], [])
  expect sent(after(example(), new_line), [10, 11, 12], [:move(11, 10)]) == ([9, 11, 10, 12], [])
}

test "a poster-only line that's removed no longer applies, and what's left of its block is sent" {
  was = after(example(), [:set_poster_only(11, true)])
  expect sent(was, [], [:remove(11)]) == ([9, 10], [11])
  expect sent(was, [10], [:remove(11)]) == ([9, 10], [11])
}

test "a block with only poster-only lines is sent, whole, just if it's edited or has moved" {
  expect sent(example(), [10, 11], writing(9, "Bring", "أحضروا")) == ([9, 10, 11], [])
  expect sent(example(), [2, 10, 11], [:move(6, 3)]) == ([1, 6, gate, 8, 3, 4, 5], [])
  expect sent(example(), [2, 10, 11], [:move(9, 6)]) == ([1, 3, 4, 5, 9, 10, 11, 6, gate, 8], [])
}

test "a heading's title needs none of its lines, unless it has moved and another has its words" {
  expect sent(example(), [2], writing(1, "Kits", "طرود")) == ([1], [])
  twin =
    [Change.add_block(:heading)] + writing(12, "Winter kit distribution", "توزيع مستلزمات الشتاء")
  expect sent(after(example(), twin), [2, 13], [:move(12, 9)])
    == ([1, 3, 4, 5, 6, gate, 8, 12, 13, 9, 10, 11], [])
}

test "blocks are whole where only their lines show which has moved, or what has gone" {
  days = [13, 14, 16, 17]
  expect sent(three_sessions(), days, [:move(15, 12)])
    == (List.filled_by(11, at => at + 1) + [15, 16, 17, 12, 13, 14], [])
  expect sent(three_sessions(), days, [:remove(14)]) == ([12, 13], [])
  expect sent(three_sessions(kind: :address), days, [:remove(15)])
    == (List.filled_by(14, at => at + 1), [])
}

test "a session that shares a line with a cancelled one is sent, even if that's poster only" {
  expect sent(three_sessions(), [5, 14], [:remove(15)]) == ([3, 4, 12, 13, 14], [15, 16, 17])
}

// With so few words and places, lines often read alike and steps often meet.
type Spot = u8 where it < 6
type Saying = day | hour | shared

type Step =
  | new_block(is_checklist: Bool, Saying)
  | new_line(Spot, Saying)
  | reword(Spot, Saying, only_arabic: Bool)
  | delete(Spot)
  | move_last(Spot)
  | set_time(is_late: Bool)
  | set_numerals(Numerals)

table said(saying: Saying) -> (Str, Str) {
  :day    => ("Monday", "الاثنين")
  :hour   => ("At 9:00 am", "في ٩:٠٠ صباحًا")
  :shared => (`At {opens}`, `في {البداية}`)
}

fn changes_for(step: Step, notice: Notice) -> List<Change> {
  ids = notice.pairs().map(pair => pair.id) + [0]
  next = notice.next_id()
  match step {
    :new_block(is_checklist, saying) => [
      :add_block(if is_checklist { :checklist } else { :schedule }),
    ] + writing(next + 1, said(saying).0, said(saying).1)
    :new_line(spot, saying) =>
      [:add_line(ids[spot % ids.size])] + writing(next, said(saying).0, said(saying).1)
    :reword(spot, saying, true) => [:write(ids[spot % ids.size], :arabic, said(saying).1)]
    :reword(spot, saying, false) => writing(ids[spot % ids.size], said(saying).0, said(saying).1)
    :delete(spot) => [:remove(ids[spot % ids.size])]
    :move_last(spot) => [:move(ids[spot % ids.size], none)]
    :set_time(is_late) => [:enter_fact("opens", if is_late { "10:00" } else { "09:00" })]
    :set_numerals(numerals) => [:set_numerals(numerals)]
  }
}

fn after_steps(start: Notice, steps: [Step]) -> Notice {
  var notice = copy start
  for step in steps { notice = after(notice, changes_for(step, notice)) }
  notice
}

// The model fills in its one fact by hand.
fn as_read(pair: Pair, notice: Notice, numerals: Numerals) -> (Text, Text) {
  hour = if notice.facts[1].entry == "10:00" { "10:00" } else { "9:00" }
  (
    pair.text.english.replace(`{opens}`, "{hour} am"),
    pair.text.arabic.replace(`{البداية}`, "{numerals.write(hour)} صباحًا"),
  )
}

fn block_as_read(
  block: Block,
  notice: Notice,
  numerals: Numerals,
) -> (BlockKind, List<(Text, Text)>) {
  (block.kind, block.pairs().map(pair => as_read(pair, notice, numerals)))
}

// The lines of a block that's `now` in the notice, which `known` had too, in either language.
fn lines_in_common(was: Notice, known: [Pair], now: Notice, block: Block) -> List<Pair> {
  block.lines.filter(line => known.any(pair => {
    (a, b) = (as_read(pair, was, was.numerals), as_read(line, now, was.numerals))
    a.0 == b.0 or a.1 == b.1
  }))
}

fn cancelled_sessions(was: Notice, now: Notice) -> List<Block> {
  was.blocks.filter(known => {
    is_removed = not now.pairs().any(it => it.id == known.title.id)
    is_merged = now.blocks.any(
      block => known.lines.all(pair => lines_in_common(was, [pair], now, block) != [])
    )
    known.kind == :schedule and is_removed and not is_merged
  })
}

test "a reader of the earlier version is told of every change, and of nothing false" (
  before: List<Step>,
  since: List<Step>,
) {
  start = Notice { facts: example().facts }
  was = after_steps(start, [:new_block(false, :shared), :new_block(true, :day)] + before)
  now = after_steps(was, since)
  known = was.blocks.map(block => block_as_read(block, was, was.numerals))
  current = now.blocks.map(block => block_as_read(block, now, was.numerals))
  expect has_changed(was, now) == (known != current)
  expect (compare(was, now) is none) == (known == current)
  found = compare(was, now) else return
  expect not (found.blocks.is_empty() and found.removed.is_empty()) or now.blocks.is_empty()

  // The blocks that are left out are ones that the reader has, in the same order.
  expect found.blocks == now.blocks.filter(block => found.blocks.has(block))
  var unread = known[..]
  for at, block in now.blocks {
    if found.blocks.has(block) { continue }
    unread = unread[1 + (unread.find(current[at]) else panic("it's new or out of order"))..]
  }

  lines = current.flat_map(block => block.1)
  cancelled = cancelled_sessions(was, now)
  expect found.removed == was.pairs().filter(pair => {
    (english, arabic) = as_read(pair, was, was.numerals)
    is_gone = not now.pairs().any(it => it.id == pair.id)
      and not lines.any(it => it.0 == english or it.1 == arabic)
    is_gone or cancelled.any(block => block.pairs().has(pair))
  })

  for block in now.blocks.filter(it => it.kind == :schedule) {
    shared = lines_in_common(was, cancelled.flat_map(it => it.lines), now, block)
    if shared != [] { expect found.sent().has(block) }
  }

  for at, block in now.blocks {
    labelled = block.pairs().filter(pair => found.labelled.has(pair.id))
    if not labelled.is_empty() { expect found.blocks.has(block) }
    place = was.blocks.find_where(it => it.title.id == block.title.id) else {
      expect labelled == block.pairs() or (labelled == [] and known.has(current[at]))
      continue
    }

    expect labelled.is_empty() == (known[place] == current[at])
    for pair in block.pairs() {
      words = as_read(pair, now, was.numerals)
      if not known[place].1.has(words) { expect labelled.has(pair) }
      is_untouched =
        was.pairs().any(it => it.id == pair.id and as_read(it, was, was.numerals) == words)
      if is_untouched and labelled.has(pair) { expect labelled == [block.title] }
    }
  }
}

// The ids that come before this one, of those that are in both lists.
fn ids_before(id: Int, ids: [Int], others: [Int]) -> List<Int> {
  ids[..ids.find(id) else panic("it's there")].filter(it => others.has(it)).sorted()
}

fn has_changed_places(id: Int, was: [Int], now: [Int]) -> Bool {
  was.has(id) and ids_before(id, was, now) != ids_before(id, now, was)
}

test "a correction sends what has changed, and no more poster-only lines than it has to" (
  before: List<Step>,
  since: List<Step>,
  switches: List<Bool>,
) {
  set_time_limit(120s)
  start = Notice { facts: example().facts }
  was = after_steps(start, [:new_block(false, :shared), :new_block(true, :day)] + before)
  plain = after_steps(was, since)
  whole = compare(was, plain) else return

  // The lines beyond the last of the switches are all poster only.
  var now = copy plain
  for at, line in plain.blocks.flat_map(block => block.lines) {
    now.apply(:set_poster_only(line.id, switches.get(at) else true))
  }

  found = compare(was, now) else panic("a switch hides no change")
  expect whole.sent() == whole.blocks
  expect found.labelled == whole.labelled and found.removed == whole.removed
  expect not (found.sent().is_empty() and found.removed.is_empty()) or now.blocks.is_empty()

  sent_ids = found.sent().flat_map(block => block.pairs()).map(pair => pair.id)
  (old_ids, ids) = (was.pairs().map(pair => pair.id), now.pairs().map(pair => pair.id))
  (old_titles, titles) = (was.blocks.map(it => it.title.id), now.blocks.map(it => it.title.id))
  expect sent_ids == ids.filter(id => sent_ids.has(id))
  is_any_unlisted = was.pairs().any(it => not ids.has(it.id) and not found.removed.has(it))
  withdrawn = cancelled_sessions(was, now).flat_map(it => it.lines)
  for block in found.blocks {
    known = was.blocks.first_where(it => it.title.id == block.title.id) else continue
    standing = lines_in_common(was, withdrawn, now, block).filter(_ => block.kind == :schedule)
    reads_alike = block_as_read(known, was, was.numerals) == block_as_read(block, now, was.numerals)
    is_moved = has_changed_places(block.title.id, old_titles, titles)
    if is_moved { expect sent_ids.has(block.title.id) }
    is_left_out = block.kind != :heading and block.lines.all(line => line.is_poster_only)
    var must_be_whole = is_left_out and (is_moved or not reads_alike)
    var could_be_whole = is_any_unlisted
    for line in block.lines.filter(it => it.is_poster_only) {
      words = as_read(line, now, was.numerals)
      is_untouched =
        known.lines.any(it => it.id == line.id and as_read(it, was, was.numerals) == words)
      is_news = not reads_alike
        and if old_ids.has(line.id) {
          not is_untouched
            or has_changed_places(
              line.id,
              known.lines.map(it => it.id),
              block.lines.map(it => it.id),
            )
        } else {
          not known.pairs().any(it => as_read(it, was, was.numerals) == words)
        }

      if is_news or standing.has(line) { must_be_whole = true }
      if not is_untouched { could_be_whole = true }
    }

    sent_lines = block.lines.filter(line => sent_ids.has(line.id))
    if must_be_whole or (could_be_whole and sent_lines.any(line => line.is_poster_only)) {
      expect sent_lines == block.lines and sent_ids.has(block.title.id)
    } else {
      expect sent_lines == block.lines.filter(line => not line.is_poster_only)
      if sent_lines != [] { expect sent_ids.has(block.title.id) }
    }
  }
}
