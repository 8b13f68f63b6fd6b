// Recolor changes a color that shows where it's used.
import random
import ../drawing/drawing { Drawing }
import ../drawing/line { Side }
import ../drawing/vector { Vector }
import ../paint/areas { areas_of }
import ../paint/color { Color, rgb }
import ../paint/grid { finished_grid }
import ../paint/pigment { Paint }
import ../paint/sheet { Sheet }
import ../testing/colors { blue, red, white }
import ../testing/figures { reversed, through }
import ./aim { Pointer }
import ./editor { Editor }
import ./gesture { dab }
import ./sighting { PaintedLayer }

const black = Tint { color: rgb(0) }

// These are on a coarse lattice, so that they often share a side or a corner.
fn any_shape(edit dice: random.Rng) -> List<Line> {
  (west, north) = (200 + 200 * dice.below(3), 200 * dice.below(3))
  (east, south) = (west + 200 + 200 * dice.below(2), north + 200 + 200 * dice.below(2))
  var corners: List<(Int, Int)> = [(west, north), (east, north), (east, south), (west, south)]
  if dice.below(2) == 0 { corners.remove(dice.below(4)) }
  match dice.below(5) {
    0 => [through([(-20, south), (1220, south)])]
    1 => [through([(-20, north), (-20, south)])]
    2 | 3 => [Line { ..through(corners), is_loop: true, softness: [0, 0, 5, 10][dice.below(4)] }]
    else => List.filled_by(corners.size, at => {
      (x, y) = corners[(at + 1) % corners.size]
      through([corners[at], (x + 8 * (dice.below(3) - 1), y + 8 * (dice.below(3) - 1))])
    })
  }
}

// Each bank has a color of its own.
fn any_layer(edit dice: random.Rng) -> List<Line> {
  var lines = List<Line>()
  for _ in 0..=dice.below(3) { lines.append(any_shape(edit dice)) }
  for at, edit it in lines {
    if dice.below(2) == 0 { it = reversed(it) }
    it.left = Bank.of(Color { red: u8(dice.below(256)), green: u8(at), blue: 1 })
    it.right = Bank.of(Color { red: u8(dice.below(256)), green: u8(at), blue: 2 })
  }

  lines
}

// The colors that are gone once a click has covered a whole side.
fn colors_replaced(lines: List<Line>, point: Vector) -> List<Color> {
  var editor = Editor(Drawing.of(lines))
  _ = dab(
    edit editor,
    Brush { tint: black, covers_whole_side: true },
    Pointer { point, pixel: 1.0 },
  )
  colors_of(lines).filter(color => not colors_of(editor.lines()).has(color))
}

fn colors_of(lines: [Line]) -> List<Color> {
  lines.flat_map(it => Side.all.map(side => it.bank(side).stops[0].color))
}

test "a click replaces a color that reaches it, whatever order the lines are in" (seed: u64) {
  set_time_limit(3m)
  var dice = random.new(seed)
  lines = any_layer(edit dice)
  sheet = Sheet.of(lines, finished_grid)
  for area in areas_of(sheet) {
    reaching = Set.of(area.filter_map(at => sheet.cells[at].shore?.paint.color()))
    if reaching.is_empty() { continue }
    for _ in 0..8 {
      cell = area[dice.below(area.size)]
      point = Vector { x: F64(cell % sheet.columns) + 0.5, y: F64(cell / sheet.columns) + 0.5 }
      [replaced] = colors_replaced(lines, point) else panic("a click covers one side")
      expect reaching.has(replaced) and colors_replaced(lines.reversed(), point) == [replaced]
    }
  }
}

test "an end that pokes through a wall by too little to show isn't colored from there" {
  lines = [through([(600, 0), (592, 800)], red, blue), through([(200, 8), (600, 8)], white, white)]
  expect colors_replaced(lines, Vector { x: 640.0, y: 8.0 }) == [red]
}

type Slant = Int where -100 <= it <= 100

test "beyond a loose end, a click colors the side that it's on" (rise: Slant) {
  (aside, color) = each((-3, red), (3, blue))
  point = Vector { x: 700.0, y: F64(400 + rise + aside) }
  expect colors_replaced([through([(500, 400 - rise), (600, 400)], red, blue)], point) == [color]
}

test "a spot goes on the nearest place of a slanting line" (rise: Slant, across: Slant) {
  slope = through([(0, 400 - rise), (1200, 400 + rise)])
  point = Vector { x: F64(600 + across), y: 100.0 }
  expect PaintedLayer.of([slope]).spot_in_view(point)?.place.along
    == Curve.of(slope).place_nearest(point).along
}

test "of two lines that are just the same, a spot goes on the earlier" {
  twin = through([(200, 400), (800, 400)])
  layer = PaintedLayer.of([through([(900, 0), (900, 800)]), twin, twin])
  expect layer.spot_in_view(Vector { x: 500.0, y: each(390.0, 410.0) })?.line == 1
}

type Quarter = Int where 0 <= it <= 4

test "a spot makes up at least half of the paint where it's put" (
  places: [Quarter; 4],
  near: Quarter,
  offset: i8,
  reach: u16,
  is_loop: Bool,
) {
  var colors = Bank { stops: places.map(place => Stop { along: 2500 * place, color: white }) }
  along = (2500 * near + offset).floor_mod(line_end + 1)
  _ = Brush { tint: black }.dab(edit colors, along, reach, is_loop)
  expect colors.paint_at(along, is_loop).red <= (Paint.of(white).red + 1) / 2
}
