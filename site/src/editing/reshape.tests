import ../testing/figures { circle, through }

test "a line moves freely until it would leave the page" {
  var ring = circle(300, 300, 50)
  move_by(edit ring, 40, -20)
  expect ring == circle(340, 280, 50)
  move_by(edit ring, 5000, -5000)
  expect ring == circle(1250, -50, 50)
}

test "any line can be moved or dragged by any amount" (given: Line, dx: Int, dy: Int) {
  var moved = copy given, dragged = copy given
  move_by(edit moved, dx, dy)
  drag_by(edit dragged, dx, dy)
}

test "lines move together only as far as every one of them may" {
  given = [circle(300, 300, 50), circle(900, 500, 50)]
  var lines = each(given.list(), given.reversed())
  move_all_by(edit lines, 5000, -5000)
  expect lines.sorted() == [circle(650, -50, 50), circle(1250, 150, 50)]
}

test "an edge that holds the end of one line holds them all, in that direction" {
  (dx, held) = each((10, 10), (30, 20), (59, 20), (60, 60), (100, 100))
  var lines: List<Line> = [circle(300, 300, 50), through([(-20, 400), (1220, 400)])]
  drag_all_by(edit lines, dx, 60)
  expect lines == [circle(300 + held, 360, 50), through([(held - 20, 460), (held + 1220, 460)])]
}

test "stopping one line's end on the edge doesn't leave another's just inside it" {
  given = [-50, -20, -15].map(x => through([(x, 400), (600, 400)]))
  var lines = each(given.list(), given.reversed())
  drag_all_by(edit lines, 70, 0)
  expect lines.sorted() == [-35, -5, 0].map(x => through([(x, 400), (615, 400)]))
}
