// The rules again, on the grids that the page paints with. These tests work out what's inside a
// wall in their own way, so they also check that the claims' geometry means what it says.
import random
import ../drawing/bank { Bank, Stop, line_end }
import ../drawing/line { Coordinate, Knot, page_height, page_width }
import ../testing/colors { blue, largest_difference, red, white, yellow }
import ../testing/figures { circle, through }
import ../testing/measures { center_of, clearance, width_of_cell }
import ../testing/pictures { color_in, picture_of }
import ./color { rgb }
import ./grid { draft_grid, finished_grid }
import ./pigment { mix }
import ./tint { Tint }

// The ends of this line are on opposite edges of the page, or beyond them.
data Chord {
  is_upright: Bool,
  is_reversed: Bool,
  ends: (Coordinate, Coordinate),
  overhangs: (u8, u8),
}

fn Chord.line(self, left: Bank, right: Bank) -> Line {
  length = if @is_upright { page_height } else { page_width }
  var points = [(-Int(@overhangs.0), Int(@ends.0)), (length + @overhangs.1, Int(@ends.1))]
  if @is_reversed { points.reverse() }
  Line { ..through(points.map(((x, y)) => if @is_upright { (y, x) } else { (x, y) })), left, right }
}

test "a cell sees the bank on its own side of a line, however the line meets the grid" (
  chord: Chord,
  outer: Bank,
) {
  grid = each(draft_grid, finished_grid)
  wall = chord.line(left: outer, right: Bank.of(blue))
  for square, around in survey(all_pieces([wall]), grid) {
    depth = clearance(center_of(square.column, square.row, grid), wall)
    expect depth.abs() <= width_of_cell(grid) + 0.001
    for outlook in [around.up, around.left, around.right, around.down].filter_map(it => it) {
      expect outlook.is_blocked
      if depth > 0.001 { expect outlook.nearest.shore.paint == Paint.of(blue) }
      if depth < -0.001 { expect outlook.nearest.beyond == Tint { color: blue } }
    }
  }
}

test "each cell along a bank of several colors gets the mixture for its own place" {
  grid = each(draft_grid, finished_grid)

  // The line starts off the page, so these stops are at x = 150 and x = 1050.
  left = Bank { stops: [Stop { along: 9000, color: white }, Stop { along: 3000, color: blue }] }
  sheet = Sheet.of([Line { ..through([(-300, 32), (1200, 32)]), left }], grid)
  row_above = 32_000 / grid.cell_size - 1
  for column in 0..sheet.columns {
    shore = sheet.cells[row_above * sheet.columns + column].shore else panic("it's beside the line")

    // A piece is 3 units long, and has the paint of its middle.
    x = center_of(column, row_above, grid).x.to_int_clamped()
    expect blue_to_white(x - 2).red <= shore.paint.red <= blue_to_white(x + 3).red
  }
}

fn blue_to_white(x: Int) -> Paint {
  mix(Paint.of(blue), Paint.of(white), (x - 150).clamp(0, 900), 900)
}

test "two colors at one place on a bank make a sharp change there" {
  left = Bank { stops: [red, blue].map(color => Stop { along: 5000, color }) }
  picture = picture_of([Line { ..through([(0, 400), (1200, 400)]), left }], finished_grid)
  for (x, color) in [(300, red), (900, blue)] {
    expect largest_difference(Paint.of(color_in(picture, x, 398)), Paint.of(color)) <= 4
  }
}

fn any_bank(edit dice: random.Rng) -> Bank {
  Bank {
    stops: List.filled_by(2 + dice.below(3), _ => Stop {
      along: dice.below(line_end + 1),
      color: rgb(u32(dice.below(1 << 24))),
    }),
  }
}

// These lines have the middle of the page on their right, and with the page's edges they enclose
// it.
fn walls_round_middle(count: Int, edit dice: random.Rng) -> List<Line> {
  List.filled_by(count, at => {
    overhangs = (u8(dice.below(2) * 200), u8(dice.below(2) * 77))
    ends = (dice.below(500) - 200, dice.below(300))
    chord = match at {
      0 => Chord { is_upright: false, is_reversed: false, ends, overhangs }
      1 => Chord { is_upright: true, is_reversed: true, ends, overhangs }
      2 => Chord {
        is_upright: false,
        is_reversed: true,
        ends: (800 - ends.0, 800 - ends.1),
        overhangs,
      }
      else => Chord {
        is_upright: true,
        is_reversed: false,
        ends: (1200 - ends.0, 1200 - ends.1),
        overhangs,
      }
    }

    chord.line(left: any_bank(edit dice), right: any_bank(edit dice))
  })
}

// The pixels on the right of all the walls, apart from those that a wall runs through.
fn pixels_within(walls: [Line], lines: List<Line>, grid: Grid) -> List<Color> {
  picture = picture_of(lines, grid)
  var found = List<Color>()
  for row in 0..picture.height {
    for column in 0..picture.width {
      center = center_of(column, row, grid)
      if walls.all(wall => clearance(center, wall) > 0.501 * width_of_cell(grid)) {
        found.push(color_in(picture, column, row))
      }
    }
  }

  found
}

// Lines that keep to the left of the first wall, however close to it they come.
fn clutter_beyond(wall: Line, edit dice: random.Rng) -> List<Line> {
  [(1, 0), (2, 100), (40, 30)].map(((gap, softness)) => Line {
    knots: wall.knots.map(knot => Knot { ..knot, y: knot.y - gap }),
    left: any_bank(edit dice),
    right: any_bank(edit dice),
    softness,
  })
}

const trials = [
  (draft_grid, 1),
  (draft_grid, 2),
  (draft_grid, 3),
  (draft_grid, 4),
  (finished_grid, 3),
]

test "lines that cross, and the page's edges, hold one color exactly" {
  set_time_limit(120s)
  (grid, count) = trials[each(0..trials.size)]
  var dice = random.new(u64(count))
  walls = walls_round_middle(count, edit dice).map(wall => Line { ..wall, right: Bank.of(yellow) })
  inner = pixels_within(walls, walls + clutter_beyond(walls[0], edit dice), grid)
  expect inner.size > grid.cell_count() / 5 and inner.all(it => it == yellow)
}

test "an area of many colors ignores its walls' outer colors, and all that's beyond them" {
  set_time_limit(120s)
  (grid, count) = trials[each(0..trials.size)]
  var dice = random.new(u64(10 + count))
  walls = walls_round_middle(count, edit dice)
  glow = Line { ..circle(600, 400, 60, red, white), softness: 80 }
  repainted = walls.map(wall => Line { ..wall, left: any_bank(edit dice) })
  before = pixels_within(walls, walls + [glow], grid)
  expect Set.of(before).size > 1000
  expect pixels_within(walls, repainted + [glow] + clutter_beyond(walls[0], edit dice), grid)
    == before
}

// How far a side of a frame is from the page's edge. It's often on it, or within a pixel of it.
type Inset = Int where 0 <= it <= 4

test "a frame fills with its inner color, however close it is to the page's edge" (
  insets: [Inset; 4],
  color: Color,
) {
  [west, north, east, south] = insets
  (right, bottom) = (page_width - east, page_height - south)
  corners = [(west, north), (right, north), (right, bottom), (west, bottom)]
  frame = Line { ..through(corners, left: red, right: color), is_loop: true }
  grid = Grid { cell_size: each(7000, 20_000) }
  sides = List.filled_by(4, at => through([corners[at], corners[(at + 1) % 4]]))
  expect pixels_within(sides, [frame], grid).all(it => it == color)
}

test "a line on any edge of the page paints as it would from just inside that edge" {
  corners = [(0, 0), (page_width, 0), (page_width, page_height), (0, page_height)]
  (at, softness) = (each(0..4), each(0, 100))
  (dx, dy) = [(0, 1), (-1, 0), (0, -1), (1, 0)][at]

  // Both banks are alike, since a pixel that the inner line runs through shows a little of each.
  bank = Bank { stops: [Stop { along: 4000, color: white }, Stop { along: 6000, color: blue }] }
  [on_edge, inside] = [0, 1].map(inset => {
    ends = [corners[at], corners[(at + 1) % 4]].map(((x, y)) => (x + inset * dx, y + inset * dy))
    edge = Line { ..through(ends), left: bank, right: bank, softness }
    picture_of([edge, circle(600, 400, 100, outside: yellow)], Grid { cell_size: 16_000 })
  }) else panic("there are two")

  for index, level in on_edge.bytes { expect (Int(level) - inside.bytes[index]).abs() <= 3 }
  expect pixel(on_edge.bytes, 0) != yellow
}
