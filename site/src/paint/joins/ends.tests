import ../../drawing/line { Knot }
import ../../testing/figures { circle, east_from, hatching, through, west_half }
import ./joins { joins_in }

// The knots that are joined, with the earlier line's first.
fn joined_in(lines: [Line]) -> List<[(Int, Int); 2]> {
  joins_in(lines)
    .map(join => [place_of(join.gap.0), place_of(join.gap.1)])
    .sorted_by(it => (it[0], it[1]))
}

fn place_of(point: Point) -> (Int, Int) { (point.x / 1000, point.y / 1000) }

const east_half = east_from(606)

fn are_joined_beside(others: [Line]) -> Bool {
  joined_in([west_half, east_half] + others).has([(594, 400), (606, 400)])
}

test "ends join from 12 units apart, whether they stop short or run past each other" {
  (x, y, is_near) = each(
    (606, 400, true),
    (607, 400, false),
    (582, 400, true),
    (581, 400, false),
    (594, 400, true),
    (602, 408, true),
    (603, 408, false),
    (594, 388, true),
    (595, 388, false),
  )

  other = through(each([(x, y), (1200, y)], [(1200, y), (x, y)]))
  expect joined_in([west_half, other]) == if is_near { [[(594, 400), (x, y)]] } else { [] }
}

test "a soft line or a loop neither joins nor counts as a third end" {
  other = through([(600, 405), (600, 700), (700, 700)])
  unjoinable = each(Line { ..other, softness: 1 }, Line { ..other, is_loop: true })
  expect joined_in([west_half, unjoinable]) == [] and are_joined_beside([unjoinable])
  expect joined_in([west_half, other]).size == 1 and joined_in([west_half, east_half, other]) == []
}

test "a line's two ends don't join each other, and a third that's near both joins neither" {
  hook = through([(600, 400), (700, 300), (700, 500), (600, 405)])
  expect joined_in([hook]) == [] and joined_in([hook, west_half]) == []
}

test "an end on the page's edge or beyond it neither joins nor counts as a third end" {
  (x, y, dx, dy) = each((0, 400, 1, 0), (1200, 400, -1, 0), (600, 0, 0, 1), (600, 800, 0, -1))
  [beyond, on_edge, inside, further] = [-1, 0, 1, 5].map(depth => through([
    (x + depth * dx + depth * dy, y + depth * dy + depth * dx),
    (x + 99 * dx + 40 * depth * dy, y + 99 * dy + 40 * depth * dx),
  ])) else panic("there are four")

  expect joined_in([each(beyond, on_edge), inside]) == []
  expect joined_in([beyond, on_edge, inside, further]).size == 1
}

test "an end doesn't join one that has another choice" {
  expect joined_in(hatching(each(3, 10))) == [] and joined_in(hatching(2)).size == 2
}

test "the ends at an exact corner both count against a join that's near them" {
  corner = [through([(600, 409), (500, 600)]), through([(600, 409), (700, 600)])]
  expect not are_joined_beside(corner)
}

test "an end doesn't join the middle of a line" {
  expect joined_in([west_half, through([(598, 100), (598, 700)])]) == []
}

test "a hard line that crosses or touches the gap parts two ends, and a soft one doesn't" {
  wall = each(
    through([(600, 0), (600, 800)]),
    through([(595, 0), (595, 800)]),
    through([(500, 0), (600, 400), (700, 0)]),
    through([(300, 400), (900, 400)]),
    circle(700, 400, 100),
    circle(600, 400, 2),
  )

  expect not are_joined_beside([wall]) and are_joined_beside([Line { ..wall, softness: 1 }])
}

test "a line parts two ends even if one of them is its own" {
  six = through([(600, 0), (600, 500), (500, 500), (500, 400), (594, 400)])
  expect joined_in([six, east_half]) == []
}

test "an end that's behind a wall doesn't count as a third" {
  expect are_joined_beside([through([(0, 403), (1200, 403)]), through([(600, 406), (600, 700)])])
}

test "an end that's exactly on a wall is on the side that it comes from" {
  wall = through([(594, 0), (594, 800)])
  expect not are_joined_beside([wall])
  expect joined_in([wall, west_half, through([(590, 405), (300, 800)])])
    == [[(594, 400), (590, 405)]]
}

// These are on a circle, from which lines can run outward without coming between any two of them.
const rim = [(25, 0), (24, 7), (20, 15), (15, 20), (7, 24), (0, 25), (-7, 24), (-15, 20), (-20, 15)]

data Ray { is_there: Bool, is_soft: Bool, is_reversed: Bool }

test "two ends join if each is the only one within 12 units of the other" (rays: [Ray; 9]) {
  var lines = List<Line>(), ends = List<(Int, Int)>()
  for at, ray in rays {
    if not ray.is_there { continue }
    points = [1, 9].map(scale => (600 + scale * rim[at].0, 400 + scale * rim[at].1))
    line = through(if ray.is_reversed { points.reversed() } else { points })
    lines.push(Line { ..line, softness: if ray.is_soft { 1 } else { 0 } })
    if not ray.is_soft { ends.push(points[0]) }
  }

  joined = joined_in(lines)
  for at, a in ends {
    for b in ends[at + 1..] {
      expect joined.has([a, b]) == (near_to(a, ends) == [b] and near_to(b, ends) == [a])
    }
  }

  expect joined.all(join => ends.has(join[0]) and ends.has(join[1]))
}

fn near_to(end: (Int, Int), ends: [(Int, Int)]) -> List<(Int, Int)> {
  ends.filter(((x, y)) => 0 < (x - end.0).pow(2) + (y - end.1).pow(2) <= 144)
}
