// Lines for tests to draw with.
import ../paint/color { Color, rgb }
import ../paint/tint { clear }
import ./bank { Bank }
import ./drawing { Drawing, Layer }
import ./line { Knot, Line }

pub const red = rgb(0xd7263d)
pub const blue = rgb(0x1f4fd1)
pub const yellow = rgb(0xffd91f)
pub const white = rgb(0xffffff)

// A line of straight pieces.
pub fn through(points: [(Int, Int)], left: Color = red, right: Color = blue) -> Line {
  Line {
    knots: points.map(((x, y)) => Knot { x, y, is_corner: true }),
    left: Bank.of(left),
    right: Bank.of(right),
  }
}

// It runs clockwise, so its right bank is the inner one.
pub fn circle(x: Int, y: Int, radius: Int, inside: Color = blue, outside: Color = red) -> Line {
  Line {
    knots: [
      Knot { x, y: y - radius },
      Knot { x: x + radius, y },
      Knot { x, y: y + radius },
      Knot { x: x - radius, y },
    ],
    is_loop: true,
    left: Bank.of(outside),
    right: Bank.of(inside),
  }
}

// The most that two colors differ by, in red, green or blue.
pub fn levels_apart(a: Color, b: Color) -> Int {
  gaps = [Int(a.red) - b.red, Int(a.green) - b.green, Int(a.blue) - b.blue]
  gaps.map(gap => gap.abs()).max() else 0
}

pub const clear_bank = Bank.of_tint(clear)

// The line with Clear on its left, which is the outside of a clockwise loop.
pub fn cleared(it: Line) -> Line { Line { ..it, left: clear_bank } }

// The layers are numbered from the back.
pub fn layered(layers: [List<Line>]) -> Drawing {
  Drawing { layers: List.filled_by(layers.size, at => Layer { number: at + 1, lines: layers[at] }) }
}
