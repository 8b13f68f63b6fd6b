import ../drawing/figures { circle }

test "a line moves freely until it would leave the page" {
  var ring = circle(300, 300, 50)
  move_by(edit ring, 40, -20)
  expect ring == circle(340, 280, 50)
  move_by(edit ring, 5000, -5000)
  expect ring == circle(1250, -50, 50)
}

test "any line can be moved by any amount" (given: Line, dx: Int, dy: Int) {
  var moved = copy given
  move_by(edit moved, dx, dy)
}
