import ../../testing/figures { through }
import ../pieces { pieces_of }

// These are near two corners of the page, and may be off it.
type Offset = Int where -10 <= it <= 30

test "the bins find just the legs that a look at every one does" (
  knots: [(Offset, Offset); 4],
  gap: [(Offset, Offset); 2],
) {
  (left, top) = each((0, 0), (page_width - 20, page_height - 20))
  pieces = pieces_of(through(knots.map(((x, y)) => (left + x, top + y))))
  shape = gap.map(((x, y)) => Point {
    x: (left + x).clamp(0, page_width) * fine_per_unit,
    y: (top + y).clamp(0, page_height) * fine_per_unit,
  })

  tracks = Tracks.of([pieces])
  for at, piece in pieces {
    expect tracks.any_touching(shape, leg => leg.at == at + 1)
      == (piece.start != piece.end and touches(shape, [piece.start, piece.end]))
  }
}
