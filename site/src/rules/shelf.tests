import ./helpers { example }

test "a new line never gets the id of one that was removed or undone" {
  var shelf = Shelf(example())
  shelf.change(1, it => it.apply(:remove(11)))
  before = shelf.find(1).notice
  for expected in [12, 13] {
    shelf.change(1, it => it.apply(:add_line(9)))
    expect shelf.find(1).notice.pairs().last()?.id == expected
    shelf.change(1, it => it = copy before)
  }
}
