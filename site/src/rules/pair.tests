fn gate() -> Pair { Pair.ready_made(1, texts("North gate", "البوابة الشمالية")) }

fn stale_sides(pair: Pair) -> List<Language> { Language.all.filter(it => pair.is_stale_in(it)) }

test "a translation stays stale from its counterpart's edit until it's confirmed" {
  var pair = gate()
  pair.write(:english, "South gate")
  expect stale_sides(pair) == [:arabic]
  pair.write(:arabic, "البوابة الجنوبية")
  expect stale_sides(pair) == [:english, :arabic]
  pair.confirm(texts("South gate", "البوابة الجنوبية"))
  expect stale_sides(pair) == []
  pair.write(:arabic, "البوابة الشمالية")
  expect stale_sides(pair) == [:english]
}

test "wording that has changed since it was read isn't confirmed" {
  var pair = gate()
  pair.write(:english, "West gate")
  pair.confirm(texts("The north gate", "البوابة الشمالية"))
  expect pair.is_stale()
}

test "a line can't be confirmed while one language shows nothing" {
  var pair = gate()
  pair.write(:arabic, each("", " \n", "\u{a0}\u{200f}", "\u{200b}", "\u{200d} \u{ad}", "\u{7f}"))
  pair.confirm(copy pair.text)
  expect pair.is_stale()
}
