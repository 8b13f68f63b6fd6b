// The colors and softness that the next line will have.
import ../drawing/bank { Bank }
import ../drawing/line { Knot, Line, Side, Softness }
import ../drawing/vector { Vector }
import ../paint/color { Color }
import ./trail { fitted }

pub data Pen { left: Color, right: Color, softness: Softness = 0 }

pub fn Pen.color(self, side: Side) -> edit Color {
  if side == :left { @left } else { @right }
}

// The line while it's still being drawn, which follows the pointer exactly.
pub fn Pen.rough_line(self, points: [Vector]) -> Line? {
  if points.size < 2 { return none }
  Line {
    knots: points.map(point => Knot.at(point, is_corner: true)),
    left: Bank.of(@left),
    right: Bank.of(@right),
    softness: @softness,
  }
}

pub fn Pen.finished_line(self, points: [Vector], pixel: F64) -> Line? {
  fitted(try @rough_line(points), points, pixel)
}
