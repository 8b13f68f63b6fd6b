// The colors and softness that the next line will have.
import ../drawing/bank { Bank }
import ../drawing/line { Knot, Line, Side, Softness, page_height, page_width }
import ../drawing/vector { Vector }
import ../paint/tint { Tint, clear }
import ./recolor { has_clear_only_inside }
import ./trail { fitted, straightened }

pub data Pen { left: Tint, right: Tint, softness: Softness = 0 }

pub fn Pen.tint(self, side: Side) -> edit Tint {
  if side == :left { @left } else { @right }
}

// A new layer is usually for a shape that leaves the layers behind it in view.
pub fn Pen.ready_for_new_layer(edit self) {
  if not @left.is_clear() and not @right.is_clear() { @left = clear }
}

// The line while it's still being drawn, which follows the pointer exactly.
pub fn Pen.rough_line(self, points: [Vector]) -> Line? {
  if points.size < 2 { return none }
  @line_through(points.map(point => Knot.at(point, is_corner: true)))
}

// A level line in the middle of the page, for the keyboard to shape.
pub fn Pen.plain_line(self) -> Line {
  @line_through([1, 2].map(third => Knot { x: third * page_width / 3, y: page_height / 2 }))
}

fn Pen.line_through(self, take knots: List<Knot>, is_loop: Bool = false) -> Line {
  Line {
    knots,
    is_loop,
    left: Bank.of_tint(@left),
    right: Bank.of_tint(@right),
    softness: @softness,
  }
}

pub fn Pen.finished_line(self, points: [Vector], pixel: F64, is_straight: Bool = false) -> Line? {
  course = try if is_straight { straightened(points, pixel) } else { fitted(points, pixel) }
  drawn = @line_through(course.knots, is_loop: course.is_loop)
  if has_clear_only_inside(drawn) {
    Line { ..drawn, left: drawn.right, right: drawn.left }
  } else {
    drawn
  }
}
