import ./draft
import ./helpers { example, gate }

test "a new line never gets the id of one that was removed or undone" {
  var shelf = Shelf(example())
  shelf.change(1, it => it.apply(:remove(11)))
  before = shelf.find(1).notice
  for expected in [12, 13] {
    shelf.change(1, it => it.apply(:add_line(9)))
    expect shelf.find(1).notice.pairs().last()?.id == expected
    shelf.change(1, it => it = copy before)
  }
}

fn post(edit shelf: Shelf, id: Int) -> Bool {
  shelf.post(id, shelf.find(id).notice, time.date(Clock.now()), time.time_of_day(Clock.now()))
}

fn post_opening_at(edit shelf: Shelf, id: Int, hour: Str) {
  shelf.change(id, it => it.apply(:enter_fact("opens", hour)))
  expect post(edit shelf, id)
}

fn open_file(edit shelf: Shelf, text: Str) -> Int {
  (notice, posted) = draft.from_file(text) else panic("it's a draft")
  shelf.add_draft(notice, posted)
}

fn file_of(filed: Filed) -> Text { draft.to_file(filed.notice, filed.versions) }

fn opening_times(shelf: Shelf) -> List<Text> {
  shelf.notices.map(filed => filed.versions.map(it => it.notice.facts[1].entry).join(" "))
}

test "only a ready notice with changes is posted" {
  var shelf = Shelf(example())
  expect post(edit shelf, 1) and not post(edit shelf, 1)
  shelf.change(1, it => it.apply(:write(gate, :english, "Gate 6")))
  expect not post(edit shelf, 1) and shelf.find(1).versions.map(it => it.notice) == [example()]
}

test "a draft and its original share their versions, and a copy has its own" {
  var shelf = Shelf(example())
  copied = shelf.add(example())
  for id in [1, copied] { post_opening_at(edit shelf, id, "09:00") }
  old_file = file_of(shelf.find(1))
  post_opening_at(edit shelf, 1, "10:00")

  opened = open_file(edit shelf, old_file)
  post_opening_at(edit shelf, opened, "11:00")
  expect opening_times(shelf) == ["09:00 10:00 11:00", "09:00", "09:00 10:00 11:00"]
}

test "a colleague's later versions reach the original, unless it has posted others" {
  var (ours, theirs) = (Shelf(example()), Shelf(example()))
  post_opening_at(edit ours, 1, "09:00")
  id = open_file(edit theirs, file_of(ours.find(1)))
  theirs.change(id, it => it.apply(:add_line(9)))
  theirs.change(id, it => it.apply(:remove(12)))
  post_opening_at(edit theirs, id, "10:00")

  has_posted = each(false, true)
  if has_posted { post_opening_at(edit ours, 1, "11:00") }
  _ = open_file(edit ours, file_of(theirs.find(id)))
  expect opening_times(ours)
    == [if has_posted { "09:00 11:00" } else { "09:00 10:00" }, "09:00 10:00"]
  expect ours.find(1).notice.next_id() == if has_posted { 12 } else { 13 }
}

test "a file is refused if a version in it is stale, unfinished or has a repeated line" {
  var shelf = Shelf(example())
  post_opening_at(edit shelf, 1, "09:00")
  (start, some(rest)) = file_of(shelf.find(1)).cut_text(`"versions"`) else panic("it has versions")
  (from, to) = each(
    (`"text":{"english":"Where"`, `"text":{"english":"Here"`),
    (`"14:30"`, `""`),
    (`"id":2,`, `"id":1,`),
  )
  expect draft.from_file(start + `"versions"` + rest) is not none
  expect draft.from_file(start + `"versions"` + rest.replace(from, to)) is none
}

// These are as the page wrote them before there were versions.
const old_notice = `{"facts":[],"blocks":[{"kind":"heading","title":{"id":1,`
  + `"text":{"english":"Bread","arabic":"خبز"},"confirmed":{"english":"Bread","arabic":"خبز"}},`
  + `"lines":[]}],"numerals":"eastern","ink":"teal"}`

test "an older file or shelf opens with no versions" {
  (notice, posted) = draft.from_file(old_notice) else panic("it's a draft")
  expect notice.title(:english) == "Bread" and posted == [] and versions.is_final(notice, posted)

  saved = `{"notices":[{"id":1,"notice":` + old_notice + `}],"last_used":1,"next_id":2}`
  expect json.decode<Shelf>(saved).notices == [Filed { id: 1, notice }]
}
