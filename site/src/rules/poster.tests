import ./helpers { example, example_saying, gate, typewriter }

test "type shrinks to fit the sheet, and after that the sheet grows" {
  posters = [1, 70, 900].map(
    count => lay_out(Edition(example_saying("gate ".repeat(count), "باب"), []), typewriter)
  )
  expect posters[0].rows[0].row.size > posters[1].rows[0].row.size
  expect posters.map(it => it.height == sheet_height) == [true, true, false]
  for sheet in posters {
    expect sheet.rows.all(placed => placed.top + placed.row.height() < sheet.height)
  }
}

test "a draft marks just the rows that are unfinished" {
  var notice = example()
  notice.apply(:write(gate, :arabic, "البوابة ٤"))
  sheet = lay_out(Edition(notice, []), typewriter)
  expect sheet.is_draft
  expect sheet.rows.filter(it => it.row.is_unfinished).map(it => it.row.id) == [gate]
}
