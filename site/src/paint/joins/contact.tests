// On so small a grid, corners often coincide or lie in line.
type Step = Int where 0 <= it <= 4

fn points_at(places: [(Step, Step)]) -> List<Point> { places.map(((x, y)) => Point { x, y }) }

fn lies_on(point: Point, start: Point, end: Point) -> Bool {
  offset_from(start, end, point) == 0
    and min(start.x, end.x) <= point.x <= max(start.x, end.x)
    and min(start.y, end.y) <= point.y <= max(start.y, end.y)
}

fn segments_meet(a: Point, b: Point, c: Point, d: Point) -> Bool {
  (offset_from(a, b, c) * offset_from(a, b, d) < 0
      and offset_from(c, d, a) * offset_from(c, d, b) < 0)
    or [a, b].any(end => lies_on(end, c, d))
    or [c, d].any(end => lies_on(end, a, b))
}

test "two segments touch if they cross, or an end of one is on the other" (
  places: [(Step, Step); 4],
) {
  [a, b, c, d] = points_at(places) else panic("there are four")
  expect touches([a, b], [c, d]) == segments_meet(a, b, c, d)
  expect touches([a], [c, d]) == lies_on(a, c, d)
}

test "a segment touches a shape that it's wholly inside, but not one that it only passes" {
  diamond = points_at([(2, 0), (4, 2), (2, 4), (0, 2)])
  expect touches(diamond, points_at([(2, 1), (2, 2)]))
  expect touches(diamond, points_at([(0, 0), (1, 1)]))
  expect not touches(diamond, points_at([(0, 1), (1, 0)]))
}

type Move = Int where -1 <= it <= 2

test "a path is tangled if any two steps touch, other than neighbors" (moves: [(Move, Move); 9]) {
  // It goes out along a straight line, and wanders back.
  var path = List.filled_by(8, x => Point { x: 7 - x, y: 0 })
  for (dx, dy) in moves {
    last = path[path.size - 1]
    path.push(Point { x: last.x + dx.abs(), y: last.y + if path.size == 8 { 2 } else { -dy % 2 } })
  }

  var is_tangled = false
  for later in 1..path.size {
    for earlier in 1..later - 1 {
      if segments_meet(path[earlier - 1], path[earlier], path[later - 1], path[later]) {
        is_tangled = true
      }
    }
  }

  expect is_untangled(path) == not is_tangled
}

test "a line crosses a path once even at a corner of each, and one that only touches has no count" {
  path = points_at([(0, 2), (2, 2), (4, 2)])
  (places, count) = each(
    ([(1, 0), (1, 1), (1, 4)], some(1)),
    ([(2, 0), (2, 2), (2, 4)], some(1)),
    ([(1, 0), (2, 4), (3, 0)], some(2)),
    ([(1, 0), (2, 1), (3, 0)], some(0)),
    ([(1, 0), (2, 2), (3, 0)], none),
    ([(1, 0), (1, 1), (1, 2)], none),
    ([(1, 0), (1, 2), (3, 2)], none),
  )

  [a, b, c] = places.map(((x, y)) => Point { x, y }) else panic("there are three")
  expect crossings(path, [[a, b], [b, c]]) == count
}

expect is_within(5, Point { x: 0, y: 0 }, Point { x: 3000, y: -4000 })
expect not is_within(5, Point { x: 0, y: 0 }, Point { x: 3001, y: -4000 })
