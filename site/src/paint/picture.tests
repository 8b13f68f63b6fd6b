import ../drawing/bank { Bank }
import ../drawing/curve { Curve }
import ../drawing/line { Knot, Softness }
import ../drawing/vector { Vector }
import ../examples/examples { Example }
import ../testing/colors { blue, largest_difference, levels_apart, red, white, yellow }
import ../testing/figures { circle, cleared, through }
import ../testing/measures { turn }
import ../testing/model { modeled_paints }
import ../testing/pictures { color_in, picture_of }
import ./grid { draft_grid, finished_grid }
import ./pigment { mix, seen_over }

// Each pixel is 10 units wide.
const small = Grid { cell_size: 10_000 }

// Each pixel is 50 units wide, with its center on a multiple of 25.
const tiny = Grid { cell_size: 50_000 }

test "blue and yellow lines meet in green" {
  picture = picture_of(
    [
      through([(100, 0), (100, 800)], blue, blue),
      through([(1100, 0), (1100, 800)], yellow, yellow),
    ],
    small,
  )

  middle = color_in(picture, 60, 40)
  expect Int(middle.green) > Int(max(middle.red, middle.blue)) + 60
  expect color_in(picture, 5, 40) == blue and color_in(picture, 115, 40) == yellow
}

// How many pixels of a column are visibly neither of a level line's two colors.
fn blend_width(softness: Softness) -> Int {
  level = Line { ..through([(0, 400), (1200, 400)], white, blue), softness }
  picture = picture_of([level], small)
  List.filled_by(80, row => color_in(picture, 60, row).red).count(it => blue.red + 10 < it < 245)
}

test "the softer a line is, the wider its colors blend" {
  expect blend_width(0) == 0
  expect 2 <= blend_width(10) < blend_width(40) < blend_width(100) < 50
}

test "a draft is as soft as the finished picture" {
  // On both grids the line runs between two rows, and the pixel's center is 45 units below it.
  level = Line { ..through([(0, 390), (1200, 390)], white, blue), softness: 100 }
  coarse = color_in(picture_of([level], Grid { cell_size: 30_000 }), 20, 14)
  fine = color_in(picture_of([level], small), 60, 43)
  expect fine.red > blue.red + 20 and (Int(coarse.red) - fine.red).abs() <= 3
}

test "a soft line's blur stops at a hard line" {
  soft = Line { ..through([(0, 380), (1200, 380)], red, yellow), softness: 100 }
  picture = picture_of([soft, through([(0, 400), (1200, 400)], yellow, blue)], small)
  for row in 40..80 { expect color_in(picture, 60, row) == blue }
}

test "a pixel that a line runs through shows both of its colors" {
  picture = picture_of([through([(0, 403), (1200, 403)], white, blue)], small)
  expect color_in(picture, 60, 39) == white and color_in(picture, 60, 41) == blue
  expect blue.red < color_in(picture, 60, 40).red < 128
}

// These lines often run through centers, along links, and through each other's knots.
type Step = Int where 0 <= it <= 32

data Scribble {
  points: [(Step, Step); 3],
  left: Color,
  right: Color,
  softness: Softness,
  is_curved: Bool,
}

fn Scribble.line(self) -> Line {
  Line {
    knots: @points.map(((x, y)) => Knot { x: 25 * x, y: 25 * y, is_corner: not @is_curved }),
    left: Bank.of(@left),
    right: Bank.of(@right),
    softness: @softness,
  }
}

test "the order of the lines makes no difference" (scribbles: [Scribble; 4], shift: u8) {
  lines = scribbles.map(Scribble.line)
  var shuffled = lines.reversed()
  shuffled.rotate_left(shift % 4)
  expect picture_of(shuffled, tiny) == picture_of(lines, tiny)
}

// The pixels that are wholly within a circle round the middle of the page, or wholly outside it.
fn pixels_where(picture: Picture, is_wanted: fn(F64) -> Bool) -> List<Color> {
  var found = List<Color>()
  for row in 0..picture.height {
    for column in 0..picture.width {
      center = Vector { x: F64(column * 50 + 25), y: F64(row * 50 + 25) }
      if is_wanted(center.distance_to(Vector { x: 600.0, y: 400.0 })) {
        found.push(color_in(picture, column, row))
      }
    }
  }

  found
}

test "a ring keeps its color exactly, whatever is drawn outside it" (
  color: Color,
  scribbles: [Scribble; 4],
) {
  middle = Vector { x: 600.0, y: 400.0 }
  var lines = scribbles.map(Scribble.line)
  lines.retain(it => Curve.of(it).place_nearest(middle).point.distance_to(middle) > 176.0)
  lines.push(circle(600, 400, 175, inside: color))
  inner = pixels_where(picture_of(lines, tiny), distance => distance < 145.0)
  expect inner.size == 24 and inner.all(it => it == color)
}

test "no color gets into a ring, even from lines that cross it" (scribbles: [Scribble; 3]) {
  // A scribble can only bring its own colors inside, and here those are all white.
  var lines = scribbles.map(it => Scribble { ..it, left: white, right: white }.line())
  lines.push(circle(600, 400, 275, inside: white, outside: red))
  inner = pixels_where(picture_of(lines, tiny), distance => distance < 245.0)
  expect inner.all(it => it == white)
}

test "no color gets out of a ring" (scribbles: [Scribble; 3]) {
  var lines = scribbles.map(it => Scribble { ..it, left: white, right: white }.line())
  lines.push(circle(600, 400, 275, inside: red, outside: white))
  outer = pixels_where(picture_of(lines, tiny), distance => distance > 305.0)
  expect outer.all(it => it == white)
}

test "a ring's outer colors change nothing in an inside of many colors" (
  inside: Bank,
  outsides: (Bank, Bank),
  scribbles: [Scribble; 3],
) {
  ring = Line { ..circle(600, 400, 275), right: inside }
  others = scribbles.map(Scribble.line) + [through([(500, 400), (700, 420)], yellow, white)]
  [before, after] = [outsides.0, outsides.1].map(left => {
    picture = picture_of(others + [Line { ..ring, left }], tiny)
    pixels_where(picture, distance => distance < 245.0)
  }) else panic("there are two")

  expect before == after
}

test "where two rings lie exactly on each other, their outer colors don't choose the inner one" {
  softness = each(0, 50)
  [before, after] = [(red, white), (white, red)].map(((first, second)) => {
    twin = Line { ..circle(600, 400, 275, inside: yellow, outside: second), softness }
    picture = picture_of([circle(600, 400, 275, inside: blue, outside: first), twin], tiny)
    pixels_where(picture, distance => distance < 245.0)
  }) else panic("there are two")

  expect before == after
}

test "a triangle holds its color, however its sides meet the grid" (corners: [(Step, Step); 3]) {
  [a, b, c] = corners.map(((x, y)) => (25 * x, 25 * y)) else return
  if turn(a, b, c) == 0 { return }
  (inner, outer) = if turn(a, b, c) > 0 { (blue, red) } else { (red, blue) }
  triangle = Line { ..through([a, b, c], left: red, right: blue), is_loop: true }
  paints = paints_of(Sheet.of([triangle], tiny))

  // A triangle that slips between all the centers leaves the page bare.
  if paints.all(paint => paint.tint().is_clear()) { return }
  for index, paint in paints {
    center = (index % 24 * 50 + 25, index / 24 * 50 + 25)
    turns =
      [turn(a, b, center), turn(b, c, center), turn(c, a, center)].map(it => it * turn(a, b, c))
    if turns.all(it => it > 0) { expect paint.color() == inner }
    if turns.any(it => it < 0) { expect paint.color() == outer }
  }
}

test "the sides of a needle don't swap places at its tip" {
  needle = Line {
    ..through([(225, 75), (25, 100), (0, 100)], left: red, right: blue),
    is_loop: true,
  }

  expect paints_of(Sheet.of([needle], tiny)).all(paint => paint.color() == red)
}

test "a smoothed edge takes no color from beyond a second line" {
  lines = [
    through([(0, 380), (1200, 380)], white, white),
    through([(0, 410), (1200, 410)], white, red),
  ]
  expect color_in(picture_of(lines, tiny), 12, 7) == white
}

// The most that any pixel differs from the slow model's, in levels of 255.
fn error_in(lines: [Line], grid: Grid) -> Int {
  sheet = Sheet.of(lines, grid)
  (fast, slow) = (paints_of(sheet), modeled_paints(sheet))
  List.filled_by(fast.size, at => largest_difference(fast[at], slow[at])).max() else 0
}

fn zigzag(start: (Int, Int), knots: Int, height: Int, left: u32, right: u32) -> Line {
  points = List.filled_by(knots, at => (start.0 + 9 * at, start.1 + at % 2 * height))
  Line { ..through(points, rgb(left), rgb(right)), is_loop: true, softness: 1 }
}

// The solver once ran away on these. The first made it panic, and the second got wild colors.
const zigzags = [
  zigzag((884, 469), 16, 273, 0xaef919, 0x6516cf),
  zigzag((853, 351), 44, 39, 0x4d7873, 0x5ad716),
]

test "paint settles round a tight zigzag" {
  set_time_limit(120s)
  expect error_in([zigzags[each(0..zigzags.size)]], draft_grid) <= 2
}

test "each example's draft is spread and softened as the model says" {
  set_time_limit(120s)
  layers = Example.all.flat_map(example => example.drawing().layers)
  expect error_in(layers[each(0..layers.size)].lines, draft_grid) <= 1
}

test "Clear is spread and softened as the model says" {
  set_time_limit(120s)
  lines = [
    cleared(through([(0, 200), (1100, 220), (100, 330), (1100, 380)], right: yellow)),
    Line { ..cleared(circle(300, 600, 120, inside: rgb(0))), softness: each(0, 60) },
    through([(700, 500), (1000, 790)], blue, white),
  ]

  // The solver is as close as it is with white in place of Clear, which is 1 level. Thin paint is
  // rounded once more, before it's mixed with what's behind it.
  expect error_in(lines, draft_grid) <= 2
}

test "however a color spreads into Clear, it keeps its hue" (scribbles: [Scribble; 3]) {
  color = scribbles[0].right
  lines = scribbles.map(it => cleared(Scribble { ..it, right: color }.line()))
  for paint in paints_of(Sheet.of(lines + [circle(600, 400, 100, color, color)], tiny)) {
    expect levels_apart(seen_over(paint.tint(), color), color) <= 1
  }
}

// The model would take minutes on the finished grid. This one is just fine enough for an area to
// get the solver's settings for its largest meshes.
test "an area of over 300,000 cells is spread and softened as the model says" {
  set_time_limit(5m)
  grid = Grid { cell_size: 1740 }
  lines = [
    through([(0, 200), (1100, 220), (100, 330), (1100, 380)], yellow, blue),
    Line { ..circle(300, 600, 120, white, red), softness: 60 },
    Line { ..through([(700, 500), (1000, 790)], blue, white), softness: 10 },
  ]

  expect areas_of(Sheet.of(lines, grid)).any(area => area.size > 300_000)

  // Such a mesh is corrected only once, for speed. A second time would bring this down to 1.
  expect error_in(lines, grid) <= 4
}

// The paint that's this share of the way from blue to yellow.
fn toward_yellow(share: F64) -> Paint {
  mix(Paint.of(blue), Paint.of(yellow), (share * 10_000.0).to_int_clamped(0, 10_000), 10_000)
}

test "in a finished picture, paint between two rings follows the exact answer, a logarithm" {
  set_time_limit(120s)
  rings = [circle(600, 400, 20, outside: blue), circle(600, 400, 390, inside: yellow)]
  for index, paint in paints_of(Sheet.of(rings, finished_grid)) {
    radius = Vector { x: F64(index % 1200) - 599.5, y: F64(index / 1200) - 399.5 }.length()
    if not (21.0 < radius < 389.0) { continue }
    expect largest_difference(paint, toward_yellow((radius / 20.0).ln() / 19.5.ln())) <= 2
  }
}

test "in a finished picture, a soft line's blur dies away exponentially" {
  set_time_limit(120s)

  // A narrow blur is only a few pixels wide, so the grid follows it less closely.
  (softness, allowed) = each((5, 4), (100, 1))
  level = Line { ..through([(0, 400), (1200, 400)], blue, yellow), softness }
  for index, paint in paints_of(Sheet.of([level], finished_grid)) {
    below = F64(index / 1200) - 399.5
    far_share = 0.5 * (-below.abs() / (0.6 * F64(softness))).exp()
    expect largest_difference(
      paint,
      toward_yellow(if below < 0.0 { far_share } else { 1.0 - far_share }),
    ) <= allowed
  }
}

data Zigzag { start: (Step, Step), pitch: Step, height: u8, is_loop: Bool, softness: Softness }

test "no zigzag makes paint stray beyond that of its banks" (shape: Zigzag) {
  set_time_limit(120s)
  points = List.filled_by(
    24,
    at => (30 * shape.start.0 + shape.pitch * at, 20 * shape.start.1 + at % 2 * shape.height),
  )
  line = Line { ..through(points, blue, yellow), is_loop: shape.is_loop, softness: shape.softness }
  sheet = Sheet.of([line], Grid { cell_size: 16_000 })
  if sheet.cells.all(cell => cell.shore is none) { return }

  // One level of the screen's is about 16 of a paint's.
  expect paints_of(sheet).all(it => Paint.of(blue).red - 16 <= it.red <= Paint.of(yellow).red + 16)
}
