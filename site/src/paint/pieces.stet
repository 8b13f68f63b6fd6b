// Cuts lines into the short straight pieces that are laid over the grid.
import ../drawing/curve { Curve }
import ../drawing/line { Line, Softness }
import ../drawing/vector { Vector }
import ./grid { Fine, Point, farthest, fine_per_unit }
import ./pigment { Paint }

pub data Piece { start: Point, end: Point, left: Paint, right: Paint, softness: Softness }

// The lines' order is forgotten here, so nothing after this can depend on it.
pub fn all_pieces(lines: [Line]) -> List<Piece> { lines.sorted().flat_map(pieces_of) }

pub fn pieces_of(line: Line) -> List<Piece> {
  curve = Curve.of(line)
  List.filled_by(curve.samples.size - 1, index => {
    along = curve.place_in_piece(index + 1, 0.5).along
    Piece {
      start: nearest_point(curve.samples[index].point),
      end: nearest_point(curve.samples[index + 1].point),
      left: line.left.paint_at(along, line.is_loop),
      right: line.right.paint_at(along, line.is_loop),
      softness: line.softness,
    }
  })
}

fn nearest_point(point: Vector) -> Point {
  Point { x: nearest_fine(point.x), y: nearest_fine(point.y) }
}

fn nearest_fine(units: F64) -> Fine {
  (units * F64(fine_per_unit)).round().to_int_clamped(-farthest, farthest)
}
