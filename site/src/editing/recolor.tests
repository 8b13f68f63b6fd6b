// Recolor changes a color that shows where it's used.
import random
import ../drawing/drawing { Drawing }
import ../drawing/figures { through, white }
import ../drawing/line { Side }
import ../drawing/vector { Vector }
import ../paint/color { Color, rgb }
import ../paint/joins/bends { reversed }
import ../paint/joins/seals { colors_reaching }
import ../paint/pigment { Paint }
import ./aim { Pointer }
import ./editor { Editor }
import ./gesture { dab }

const black = Tint { color: rgb(0) }

// These are on a coarse lattice, so that they often share a side or a corner.
fn any_shape(edit dice: random.Rng) -> List<Line> {
  (west, north) = (200 + 200 * dice.below(3), 200 * dice.below(3))
  (east, south) = (west + 200 + 200 * dice.below(2), north + 200 + 200 * dice.below(2))
  var corners: List<(Int, Int)> = [(west, north), (east, north), (east, south), (west, south)]
  if dice.below(2) == 0 { corners.remove(dice.below(4)) }
  match dice.below(5) {
    0 => [through([(-20, south), (1220, south)])]
    1 => [through([(-20, north), (-20, south)])]
    2 | 3 => [Line { ..through(corners), is_loop: true, softness: [0, 0, 5, 10][dice.below(4)] }]
    else => List.filled_by(corners.size, at => {
      (x, y) = corners[(at + 1) % corners.size]
      through([corners[at], (x + 8 * (dice.below(3) - 1), y + 8 * (dice.below(3) - 1))])
    })
  }
}

// Each bank has a color of its own.
fn any_layer(edit dice: random.Rng) -> List<Line> {
  var lines = List<Line>()
  for _ in 0..=dice.below(3) { lines.append(any_shape(edit dice)) }
  for at, edit it in lines {
    if dice.below(2) == 0 { it = reversed(it) }
    it.left = Bank.of(Color { red: u8(dice.below(256)), green: u8(at), blue: 1 })
    it.right = Bank.of(Color { red: u8(dice.below(256)), green: u8(at), blue: 2 })
  }

  lines
}

// The colors that are gone once a click has covered a whole side.
fn colors_replaced(lines: List<Line>, point: Vector) -> List<Color> {
  var editor = Editor(Drawing.of(lines))
  _ = dab(
    edit editor,
    Brush { color: black, covers_whole_side: true },
    Pointer { point, pixel: 1.0 },
  )
  colors_of(lines).filter(color => not colors_of(editor.lines()).has(color))
}

fn colors_of(lines: [Line]) -> List<Color> {
  lines.flat_map(it => Side.all.map(side => it.bank(side).stops[0].color))
}

test "a click replaces a color that reaches it, whatever order the lines are in" (seed: u64) {
  set_time_limit(3m)
  var dice = random.new(seed)
  lines = any_layer(edit dice)

  // This is the center of one of a draft's pixels.
  (x, y) = (8 + 16 * dice.below(75), 8 + 16 * dice.below(50))
  point = Vector { x: F64(x), y: F64(y) }
  [replaced] = colors_replaced(lines, point) else panic("a click covers one side")
  reaching = colors_reaching((x, y), lines)
  expect reaching.has(replaced) or reaching.is_empty()
  expect colors_replaced(lines.reversed(), point) == [replaced]
}

type Quarter = Int where 0 <= it <= 4

test "a spot makes up at least half of the paint where it's put" (
  places: [Quarter; 4],
  near: Quarter,
  offset: i8,
  reach: u16,
  is_loop: Bool,
) {
  var colors = Bank { stops: places.map(place => Stop { along: 2500 * place, color: white }) }
  along = (2500 * near + offset).floor_mod(line_end + 1)
  _ = Brush { color: black }.dab(edit colors, along, reach, is_loop)
  expect colors.paint_at(along, is_loop).red <= (Paint.of(white).red + 1) / 2
}
