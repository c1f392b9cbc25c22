import ./draft { from_file }

// Has the blocks 1, 3 and 5. The last has the lines 6 and 7.
fn outline() -> Notice {
  var notice = Notice { facts: [] }
  for kind in [BlockKind.heading, :schedule, :checklist] { notice.apply(:add_block(kind)) }
  notice.apply(:add_line(5))
  notice
}

fn ids(notice: Notice) -> List<Int> { notice.pairs().map(pair => pair.id) }

fn date_named(english: Str, arabic: Str) -> Fact {
  Fact { kind: :date, names: texts(english, arabic), entry: "" }
}

test "a block moves and goes with its lines" {
  var notice = outline()
  notice.apply(:move(5, 3))
  expect ids(notice) == [1, 2, 5, 6, 7, 3, 4]
  notice.apply(:move(6, none))
  expect ids(notice) == [1, 2, 5, 7, 6, 3, 4]
  notice.apply(:remove(5))
  notice.apply(:remove(2))
  expect ids(notice) == [1, 3, 4]
}

test "no two facts share a name, in either language" {
  var notice = Notice { facts: [] }
  notice.apply(:add_fact(date_named("date", "التاريخ")))
  for (english, arabic) in [
    ("Date ", "اليوم"),
    ("day", "التاريخ"),
    ("day", "date"),
    ("", "اليوم"),
    (`a}`, "اليوم"),
  ] {
    notice.apply(:add_fact(date_named(english, arabic)))
  }

  expect notice.facts == [date_named("date", "التاريخ")]
}

test "a fact can be added to both sides of a line at once" {
  var notice = outline()
  notice.apply(:add_fact(date_named("date", "التاريخ")))
  notice.apply(:write(4, :english, "On "))
  expect notice.uses_of(0) == 0
  notice.apply(:mention_in_both(4, date_named("date", "التاريخ")))
  expect notice.pair(4)?.text == texts(`On {date}`, `{التاريخ}`)
  expect notice.uses_of(0) == 1
}

test "ids stay unique, and nothing but a confirmation changes what's confirmed" (
  changes: List<Change>,
) {
  var notice = outline()
  for change in changes {
    earlier = notice.pairs()
    notice.apply(change)
    expect Set.of(ids(notice)).size == ids(notice).size
    if change is :confirm(_, _) { continue }
    for was in earlier {
      if notice.pair(was.id) is some(now) { expect now.confirmed == was.confirmed }
    }
  }
}

test "a notice reads back from its file" (changes: List<Change>) {
  var notice = outline()
  for change in changes { notice.apply(change) }
  expect from_file(draft.to_file(notice, [])) == (notice, [])
}

test "another program's file is refused, and so is one with a repeated line or fact" {
  date = date_named("date", "التاريخ")
  expect from_file(each("", `{"name": "budget"}`)) is none
  expect from_file(json.encode(Notice { facts: [date, date] })) is none
  expect from_file(json.encode(outline()).replace(`"id":2`, each(`"id":1`, `"id":-1`))) is none
}

fn poster_only(notice: Notice) -> List<Int> {
  notice.pairs().filter(pair => pair.is_poster_only).map(pair => pair.id)
}

test "the Poster only switch stays with a line that's edited, confirmed, moved and saved" {
  var notice = outline()
  notice.apply(:set_poster_only(6, true))
  expect not notice.pairs().any(pair => pair.is_stale())
  for language in Language.all { notice.apply(:write(6, language, "UNHCR")) }
  notice.apply(:confirm(6, texts("UNHCR", "UNHCR")))
  notice.apply(:move(6, none))
  notice.apply(:add_line(5))
  expect ids(notice)[4..] == [5, 7, 6, 8] and poster_only(notice) == [6]
  expect from_file(draft.to_file(notice, [])) == (notice, [])
  notice.apply(:set_poster_only(6, false))
  expect poster_only(notice) == []
}

test "a file from before Poster only opens with that switch off" {
  old_file = `{"facts":[],"blocks":[{"kind":"address","title":{"id":1,`
    + `"text":{"english":"Where","arabic":"المكان"},"confirmed":{"english":"Where","arabic":"المكان"}},`
    + `"lines":[{"id":2,"text":{"english":"Gate 4","arabic":""},"confirmed":{"english":"","arabic":""}}]}],`
    + `"numerals":"eastern","ink":"teal","lowest_free_id":1,"versions":[]}`
  (notice, _) = from_file(old_file) else panic("it opens")
  expect ids(notice) == [1, 2] and poster_only(notice) == []
}
