// No paint passes through a join, whatever touches it or lies along it.
import random
import ../../drawing/line { Knot, Line }
import ../../drawing/vector { Vector }
import ../../testing/colors { blue, red, yellow }
import ../../testing/figures { reversed, spire, through }
import ../areas { areas_of }
import ../color { Color, rgb }
import ../grid { Grid, Square, draft_grid, finished_grid }
import ../sheet { Sheet }
import ./joins { joins_in }

// The colors that spread to a point of the page.
fn colors_reaching(point: (Int, Int), lines: [Line], grid: Grid = draft_grid) -> List<Color> {
  sheet = Sheet.of(lines, grid)
  (column, row) = (point.0 * 1000 / grid.cell_size, point.1 * 1000 / grid.cell_size)
  cell = grid.index_of(Square { column, row })
  area = areas_of(sheet).first_where(it => it.has(cell)) else panic("each cell is in an area")
  Set.of(area.filter_map(at => sheet.cells[at].shore?.paint.color())).keys()
}

fn first_two_join(lines: [Line]) -> Bool {
  joins_in(lines).any(join => join.first.line == 0 and join.second.line == 1)
}

// Points that are counted in steps of `way` from the page's middle are exactly in line.
data Slope { way: (Int, Int) }

fn Slope.at(self, along: Int, up: Int = 0) -> (Int, Int) {
  (600 + along * @way.0 + up * @way.1, 400 + along * @way.1 - up * @way.0)
}

const ways = [(1, 0), (0, 1), (-1, 0), (1, 1), (2, -1), (-1, 2)]

type Guest = pole | roof | haze | wisp

// It rests on the slope from above, and is blue all over.
fn Guest.line(self, slope: Slope, foot: Int) -> Line {
  steps: List<(Int, Int)> = match self {
    :pole => [(foot + 10, 50), (foot, 0)]
    :roof => [(foot - 30, 50), (foot + 30, 50), (foot, 0)]
    :haze => [(-50, 0), (50, 0)]
    :wisp => [(-50, 0), (foot, 0)]
  }

  Line {
    ..through(steps.map(((along, up)) => slope.at(along, up: up)), blue, blue),
    is_loop: self == :roof,
    softness: if self is :haze | :wisp { 10 } else { 0 },
  }
}

test "two strokes in line keep the sky out of the ground, whatever rests on them" (
  choices: (u8, u8, u8),
  are_reversed: (Bool, Bool),
) {
  set_time_limit(3m)
  slope = Slope { way: ways[choices.0 % ways.size] }
  most = 12 / (slope.way.0.abs() + slope.way.1.abs())
  overlap = most - choices.1 % (most + 3)
  var lines = [(-700, overlap), (0, 700)].map(
    ((from, to)) => through([slope.at(from), slope.at(to)], blue, red)
  )
  if are_reversed.0 { lines[0] = reversed(lines[0]) }
  if are_reversed.1 { lines[1] = reversed(lines[1]) }
  lines.push(Guest.all[each(0..4)].line(slope, choices.2 % (most + 5) - 2))
  if first_two_join(lines) { expect colors_reaching(slope.at(0, up: -50), lines) == [red] }
}

test "a stroke that's drawn over another keeps the sky out of the ground where they end at a wall" {
  short = each(4, 12)
  lines = [
    through([(0, 400), (606, 400)], blue, red),
    through([(each(0, 560), 400), (606 - short, 400)], blue, red),
    through([(606, 0), (606, 800)], red, red),
  ]

  expect first_two_join(lines) and colors_reaching((300, 600), lines) == [red]
}

fn out_from_middle(degrees: Int, distance: F64) -> Knot {
  angle = F64(degrees).to_radians()
  spoke = Vector { x: angle.cos(), y: angle.sin() } * distance
  Knot.at(Vector { x: 600.0, y: 400.0 } + spoke, is_corner: true)
}

// On so small a lattice, points often coincide or lie in line.
fn any_near_middle(edit dice: random.Rng) -> (Int, Int) {
  (594 + 2 * dice.below(7), 394 + 2 * dice.below(7))
}

// It comes straight in from the margin, with blue on its left, and ends in any small scrawl.
fn any_flicked(edit dice: random.Rng, degrees: Int) -> Line {
  var knots = [750.0, 20.0].map(distance => out_from_middle(degrees, distance))
  for _ in 0..=dice.below(3) {
    (x, y) = any_near_middle(edit dice)
    knots.push(Knot { x, y, is_corner: dice.below(2) == 0 })
  }

  Line { ..through([(0, 0), (0, 0)], blue, red), knots }
}

test "two strokes that join keep their colors apart, however their ends are tangled" (seed: u64) {
  set_time_limit(3m)
  var dice = random.new(seed)
  (from, turn) = (15 * dice.below(24), 30 + 15 * dice.below(21))
  var lines: List<Line> = [any_flicked(edit dice, from), any_flicked(edit dice, from + turn)]
  lines[1].knots.reverse()
  for edit it in lines {
    if dice.below(2) == 0 { it = reversed(it) }
  }

  // A soft speck gets in the way of a bend.
  speck = through([any_near_middle(edit dice), any_near_middle(edit dice)], yellow, yellow)
  if dice.below(2) == 0 { lines.push(Line { ..speck, softness: 5 }) }
  if not first_two_join(lines) { return }
  for (degrees, color) in [(from + 15, blue), (from - 15, red)] {
    place = out_from_middle(degrees, 300.0)
    expect colors_reaching((place.x, place.y), lines).filter(it => it != yellow) == [color]
  }
}

test "strokes that cross far from their ends keep their colors apart, though they can't bend" {
  overshoot = each(40, 100, 200)
  tip = Line {
    ..through([(800 + overshoot, 395), (800 + overshoot, 405)], blue, blue),
    softness: 5,
  }

  expect colors_reaching((1100, 100), spire(overshoot) + [tip]) == [blue]
}

test "a flick at a corner keeps inner colors in, though each is like the other line's outer one" {
  (cream, navy) = (rgb(0xffe9a8), rgb(0x101860))
  lines = [
    through([(0, 200), (800, 200), (796, 194)], blue, yellow),
    through([(800, 204), (800, 800)], cream, navy),
  ]

  expect colors_reaching((900, 100), lines, grid: finished_grid).sorted() == [blue, cream]
}

test "a horizon that's gone over twice keeps its colors, though the two strokes weave" {
  lines = [
    through([(0, 400), (606, 400)], blue, red),
    through([(0, 396), (450, 396), (500, 404), (550, 396), (602, 404)], blue, red),
    through([(606, 0), (606, 800)], yellow, yellow),
  ]

  expect first_two_join(lines)
  expect not colors_reaching((300, 600), lines).has(blue)
}
