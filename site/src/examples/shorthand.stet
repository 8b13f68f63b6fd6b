// Short ways to write a line by hand.
import ../drawing/bank { Bank, Stop, line_end }
import ../drawing/line { Knot, Line, Softness }
import ../paint/color { rgb }
import ../paint/tint { clear }

pub fn open(points: [(Int, Int)], left: Bank, right: Bank, softness: Softness = 0) -> Line {
  Line { knots: points.map(((x, y)) => Knot { x, y }), left, right, softness }
}

// The points go clockwise, which makes the left bank the outer one.
pub fn ring(points: [(Int, Int)], outside: Bank, inside: Bank) -> Line {
  Line { ..open(points, outside, inside), is_loop: true }
}

pub fn flat(code: u32) -> Bank { Bank.of(rgb(code)) }

pub const clear_bank = Bank.of_tint(clear)

// Colors that are spaced evenly from a line's start to its end.
pub fn fade(codes: [u32]) -> Bank { spaced(codes, codes.size - 1) }

// Colors that are spaced evenly round a ring.
pub fn cycle(codes: [u32]) -> Bank { spaced(codes, codes.size) }

fn spaced(codes: [u32], gaps: Int) -> Bank {
  Bank {
    stops: List.filled_by(codes.size, at => Stop {
      along: at * line_end / gaps,
      color: rgb(codes[at]),
    }),
  }
}

// Colors that each say what percent of the way along they are.
pub fn placed(stops: [(Int, u32)]) -> Bank {
  Bank {
    stops: stops.map(((percent, code)) => Stop {
      along: percent * line_end / 100,
      color: rgb(code),
    }),
  }
}
