import ./draft { from_file }

// Has the blocks 1, 3 and 5. The last has the lines 6 and 7.
fn outline() -> Notice {
  var notice = Notice { facts: [] }
  for kind in [BlockKind.heading, :schedule, :checklist] { notice.apply(:add_block(kind)) }
  notice.apply(:add_line(5))
  notice
}

fn ids(notice: Notice) -> List<Int> { notice.pairs().map(pair => pair.id) }

fn date_named(english: Str, arabic: Str) -> Fact {
  Fact { kind: :date, names: texts(english, arabic), entry: "" }
}

test "a block moves and goes with its lines" {
  var notice = outline()
  notice.apply(:move(5, 3))
  expect ids(notice) == [1, 2, 5, 6, 7, 3, 4]
  notice.apply(:move(6, none))
  expect ids(notice) == [1, 2, 5, 7, 6, 3, 4]
  notice.apply(:remove(5))
  notice.apply(:remove(2))
  expect ids(notice) == [1, 3, 4]
}

test "no two facts share a name, in either language" {
  var notice = Notice { facts: [] }
  notice.apply(:add_fact(date_named("date", "التاريخ")))
  for (english, arabic) in [
    ("Date ", "اليوم"),
    ("day", "التاريخ"),
    ("day", "date"),
    ("", "اليوم"),
    (`a}`, "اليوم"),
  ] {
    notice.apply(:add_fact(date_named(english, arabic)))
  }

  expect notice.facts == [date_named("date", "التاريخ")]
}

test "a fact can be added to both sides of a line at once" {
  var notice = outline()
  notice.apply(:add_fact(date_named("date", "التاريخ")))
  notice.apply(:write(4, :english, "On "))
  expect notice.uses_of(0) == 0
  notice.apply(:mention_in_both(4, date_named("date", "التاريخ")))
  expect notice.pair(4)?.text == texts(`On {date}`, `{التاريخ}`)
  expect notice.uses_of(0) == 1
}

test "ids stay unique, and nothing but a confirmation changes what's confirmed" (
  changes: List<Change>,
) {
  var notice = outline()
  for change in changes {
    earlier = notice.pairs()
    notice.apply(change)
    expect Set.of(ids(notice)).size == ids(notice).size
    if change is :confirm(_, _) { continue }
    for was in earlier {
      if notice.pair(was.id) is some(now) { expect now.confirmed == was.confirmed }
    }
  }
}

test "a notice reads back from its file" (changes: List<Change>) {
  var notice = outline()
  for change in changes { notice.apply(change) }
  expect from_file(draft.to_file(notice, [])) == (notice, [])
}

test "another program's file is refused, and so is one with a repeated line or fact" {
  date = date_named("date", "التاريخ")
  expect from_file(each("", `{"name": "budget"}`)) is none
  expect from_file(json.encode(Notice { facts: [date, date] })) is none
  expect from_file(json.encode(outline()).replace(`"id":2`, each(`"id":1`, `"id":-1`))) is none
}
