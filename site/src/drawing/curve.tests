import math { tau }
import ../testing/figures { circle, through }
import ../testing/measures { turn }

test "four knots on a circle give that circle" {
  curve = Curve.of(circle(400, 300, 100))
  middle = Vector { x: 400.0, y: 300.0 }
  expect curve.samples.all(sample => sample.point.distance_to(middle).is_near(100.0, 0.1))
  expect curve.length().is_near(100.0 * tau, 0.5)
}

test "a line goes straight from corner to corner" {
  curve = Curve.of(through([(0, 0), (300, 0), (300, 100)]))
  expect curve.length().is_near(400.0, 0.001)
  place = curve.place_at(8750)
  expect place.point.distance_to(Vector { x: 300.0, y: 50.0 }) < 0.001 and place.span == 1
}

test "the nearest place says how far along a point is, and on which side" {
  above = Vector { x: 200.0, y: 80.0 }
  place = Curve.of(through([(100, 100), (500, 100)])).place_nearest(above)
  expect place.along == 2500 and place.side_of(above) == :left
  expect place.beside(:right, 10.0).distance_to(Vector { x: 200.0, y: 110.0 }) < 0.001
}

test "any curve passes through every knot, and a loop ends where it began" (line: Line) {
  curve = Curve.of(line)
  expect curve.length().is_finite()
  for knot in line.knots {
    expect curve.samples.any(sample => sample.point == knot.point())
  }

  if line.is_loop { expect curve.samples.last()?.point == curve.samples[0].point }
}

type Step = Int where 0 <= it <= 20

test "every point inside a triangle is on one side of it, and every point outside on the other" (
  corners: [(Step, Step); 3],
  has_doubled_knot: Bool,
) {
  [a, b, c] = corners.map(((x, y)) => (10 * x, 10 * y)) else return
  if turn(a, b, c) == 0 { return }
  (inner, outer) = if turn(a, b, c) > 0 { (Side.right, Side.left) } else { (Side.left, Side.right) }
  knots: List<(Int, Int)> = if has_doubled_knot { [a, b, b, c] } else { [a, b, c] }
  curve = Curve.of(Line { ..through(knots), is_loop: true })
  for at in 0..100 {
    spot = (at % 10 * 31 - 40, at / 10 * 31 - 40)
    point = Vector { x: F64(spot.0), y: F64(spot.1) }
    side = curve.place_nearest(point).side_of(point)
    turns = [turn(a, b, spot), turn(b, c, spot), turn(c, a, spot)].map(it => it * turn(a, b, c))
    if turns.all(it => it > 0) { expect side == inner }
    if turns.any(it => it < 0) { expect side == outer }
  }
}
