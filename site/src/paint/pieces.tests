import ../testing/figures { through }

test "the pieces of a straight side lie exactly on it, and are near where they belong" (
  from: Knot,
  to: Knot,
) {
  side = Line { ..through([(0, 0), (0, 0)]), knots: [from, to] }
  samples = Curve.of(side).samples
  for at, piece in pieces_of(side) {
    expect (piece.end.x - 1000 * from.x) * (to.y - from.y)
      == (piece.end.y - 1000 * from.y) * (to.x - from.x)
    end = Vector { x: F64(piece.end.x), y: F64(piece.end.y) } / 1000.0
    expect end.distance_to(samples[at + 1].point)
      <= from.point().distance_to(to.point()) / 2000.0 + 0.002
  }
}

test "a curved side has the same points, whichever way round it's drawn" (knots: [Knot; 4]) {
  curved = Line { ..through([(0, 0), (0, 0)]), knots: knots.list() }
  if [0, 1, 2].any(span => straight_ends(curved, span) is not none) { return }
  back = pieces_of(Line { ..curved, knots: knots.reversed() })
  expect pieces_of(curved).map(piece => piece.start) == back.reversed().map(piece => piece.end)
}
