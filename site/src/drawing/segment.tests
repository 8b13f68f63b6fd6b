fn at(x: Int, y: Int) -> Vector { Vector { x: F64(x), y: F64(y) } }

const wall = [at(0, 0), at(4, 0)]

test "a point that's in line is on the left" {
  expect [-1, 0, 1].map(y => side_from(at(0, 0), at(1, 0), at(9, y))) == [Side.left, :left, :right]
}

test "segments that only touch have a meeting, but don't cut across each other" {
  (other, cuts, meeting) = each<(Segment, Bool, Vector?)>(
    ([at(1, -1), at(1, 1)], true, some(at(1, 0))),
    ([at(1, -1), at(1, 0)], false, some(at(1, 0))),
    ([at(4, -1), at(4, 1)], false, some(at(4, 0))),
    ([at(5, -1), at(5, 1)], false, none),
    ([at(1, 0), at(3, 0)], false, none),
  )

  expect cut_across(wall, other) == cuts and meeting_of(wall, other) == meeting
}

test "a walk over two walls counts once, even where they meet" {
  walls = [wall, [at(4, 0), at(8, 0)]]
  (above, below) = each((at(2, -1), at(2, 1)), (at(4, -1), at(4, 1)), (at(3, -1), at(5, 1)))
  expect walls.sum(it => rightward_crossing([above, below], it)) == 1
  expect walls.sum(it => rightward_crossing([below, above], it)) == -1
}
