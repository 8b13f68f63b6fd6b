import random
import ../../drawing/line { Knot, Line }
import ../../drawing/vector { Vector }
import ../../testing/colors { blue, red, yellow }
import ../../testing/figures { reversed, spire, stroke, through }
import ../areas { areas_of }
import ../grid { Grid, draft_grid, finished_grid }
import ../pieces { all_pieces, pieces_of }
import ../sheet { Sheet }
import ./contact { offset_from }
import ./joins { joined_pieces }

// Whether each area is bordered by one color, which is how paint comes to be exact.
fn keeps_colors_apart(lines: [Line], grid: Grid = finished_grid) -> Bool {
  sheet = Sheet.of(lines, grid)
  areas_of(sheet).all(area => Set.of(area.filter_map(at => sheet.cells[at].shore?.paint)).size <= 1)
}

// Anywhere that's at most 12 units from the corner.
fn any_miss(edit dice: random.Rng) -> Vector {
  loop {
    miss = Vector { x: F64(dice.below(25) - 12), y: F64(dice.below(25) - 12) }
    if miss.length() <= 12.0 { return miss }
  }
}

// Strokes round the middle of the page. Each starts near a corner, and ends on the next.
fn any_outline(edit dice: random.Rng) -> List<Line> {
  count = 3 + dice.below(6)
  corners = List.filled_by(count, at => {
    angle = 6.283 * (F64(at) + 0.3 * dice.float()) / F64(count)
    spoke = Vector { x: angle.cos(), y: angle.sin() } * (100.0 + 250.0 * dice.float())
    Knot.at(Vector { x: 600.0, y: 400.0 } + spoke).point()
  })

  List.filled_by(count, at => {
    (start, end) = (corners[at] + any_miss(edit dice), corners[(at + 1) % count])
    bulge = (end - start).turned_left() * (0.03 * F64(dice.below(3) - 1))
    knots = [start, (start + end) / 2.0 + bulge, end].map(point => Knot.at(point))
    it = Line { ..stroke([(0, 0), (0, 0)]), knots }
    if dice.below(2) == 0 { it } else { reversed(it) }
  })
}

test "an outline of strokes holds its paint, however they miss its corners" (seed: u64) {
  set_time_limit(3m)
  var dice = random.new(seed)
  lines = any_outline(edit dice)
  expect keeps_colors_apart(lines, draft_grid)
  expect all_pieces(lines.reversed()) == all_pieces(lines)

  // No point strays further than the widest gap.
  for at, painted in joined_pieces(lines) {
    for index, piece in pieces_of(lines[at]) {
      expect is_within(12, piece.start, painted[index + 1].start)
      expect is_within(12, piece.end, painted[index + 1].end)
    }
  }
}

test "halves of a horizon hold their paint however they overlap, and neither doubles back" {
  set_time_limit(3m)
  (x, y) = (each(588, 591, 600, 609), each(393, 400, 401))
  if not is_within(12, Point { x: 600_000, y: 400_000 }, Point { x: x * 1000, y: y * 1000 }) {
    return
  }

  lines = [stroke([(0, 400), (600, 400)]), stroke([(x, y), (1200, y)])]
  expect keeps_colors_apart(lines)
  expect all_pieces(lines).all(piece => piece.start.x <= piece.end.x)
}

test "strokes that cross at a sharp angle meet between their ends, and no longer cross" {
  set_time_limit(120s)
  overshoot = each(10, 40, 100, 200)
  expect keeps_colors_apart(spire(overshoot))
  expect all_pieces(spire(overshoot)).map(piece => piece.end.x).max() == (800 + overshoot) * 1000
}

test "strokes that miss a square corner meet at that corner, and stay straight" {
  (first, second) = (each(-8, -4, 0, 8), each(-8, 0, 3, 8))
  lines = [stroke([(0, 200), (800 + first, 200)]), stroke([(800, 200 - second), (800, 800)])]
  expect all_pieces(lines).all(piece => {
    (piece.end.y == 200_000 and piece.end.x <= 800_000)
      or (piece.end.x == 800_000 and piece.end.y >= 200_000)
  })
}

test "a wall that cuts off the corner keeps the join on its own side" {
  set_time_limit(120s)
  lines = [stroke([(0, 200), (792, 200)]), stroke([(800, 208), (800, 800)])]
  wall = through([(597, 0), (1200, 603)], red, blue)
  expect keeps_colors_apart(lines + [wall])
}

// These cross at too sharp an angle to meet there. They meet at (804, 196), so the first bends up.
const corner: List<Line> = [stroke([(0, 200), (808, 200)]), stroke([(800, 192), (0, 792)])]

fn sticks_out(lines: [Line]) -> Bool { joined_pieces(lines)[0].any(piece => piece.end.x > 804_000) }

// Whether the first line passes below a point, or else just where it's drawn.
fn stays_below(x: Int, y: Int, lines: [Line]) -> Bool {
  point = Point { x: x * 1000, y: y * 1000 }
  piece = joined_pieces(lines)[0].first_where(it => it.end.x >= point.x) else return false
  offset_from(piece.start, piece.end, point) < 0 or piece.end.y == 200_000
}

test "a line that goes right across a corner doesn't stop it from bending" {
  across = each(through([(795, 0), (795, 800)]), through([(0, 203), (1200, 203)]), Line {
    ..through([(404, 336), (1204, 56)]),
    softness: 20,
  })

  expect not sticks_out(corner + [across])
}

test "a bend takes no line across a shape or a soft line that's close beside it" {
  set_time_limit(120s)
  beside = each(
    Line { ..through([(700, 100), (785, 100), (785, 199), (700, 199)], blue, red), is_loop: true },
    Line { ..through([(700, 100), (785, 100), (785, 200), (700, 200)], blue, red), is_loop: true },
    Line { ..through([(775, 199), (785, 199)], blue, blue), softness: 10 },
  )

  lines = corner + [beside]
  expect not sticks_out(lines)
  expect stays_below(785, beside.knots.map(knot => knot.y).max() else 0, lines)
}

test "a bend neither leaves a line that ends on it, nor lets one poke through" {
  set_time_limit(120s)
  (x, from, to) = each((780, 800, 200), (780, 800, 199), (780, 0, 200), (780, 0, 199))
  lines = corner + [through([(x, from), (x, to)])]
  expect not sticks_out(lines)
  expect stays_below(x, to, lines)
}

test "a bend doesn't pull a line off the page's edge" {
  lines = [stroke([(100, 300), (600, 0), (610, 10)]), stroke([(610, 20), (900, 700)])]
  expect all_pieces(lines).any(piece => piece.end == Point { x: 600_000, y: 0 })
}

test "a join that has no room to bend is still closed" {
  set_time_limit(120s)

  // The first stroke ends exactly on the horizon, and the second stops short of it.
  lines = [stroke([(300, 0), (600, 400)]), stroke([(606, 395), (900, 0)])]
  horizon = through([(0, 400), (1200, 400)], yellow, red)
  expect keeps_colors_apart(lines + [horizon])
}

test "ends that meet exactly are left as they are" {
  lines = [stroke([(0, 395), (500, 405), (600, 400)]), stroke([(600, 400), (0, 400)])]
  for at, painted in joined_pieces(lines) {
    expect painted.filter(piece => piece.start != piece.end) == pieces_of(lines[at])
  }
}
