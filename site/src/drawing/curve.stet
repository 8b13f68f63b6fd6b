// The smooth path through a line's knots, as a chain of short straight pieces.
import ./bank { Along, line_end }
import ./line { Knot, Line, Side }
import ./segment { side_from }
import ./vector { Vector }

// Pieces of about this length look like a curve.
const piece_length = 3.0

// A length below this comes only from rounding.
const negligible = 1e-6

// `distance` is measured along the curve, and `span` is the index of the knot that came last.
pub data Sample { point: Vector, distance: F64, span: Int }

// A loop's last sample is at the same point as its first.
pub data Curve { samples: List<Sample> } where samples.size >= 2

// A place on a curve. `heading` is a step of length 1 along it.
pub data Place { point: Vector, heading: Vector, along: Along, span: Int }

pub fn Place.beside(self, side: Side, distance: F64) -> Vector {
  @point + @heading.turned_left() * (if side == :left { distance } else { -distance })
}

pub fn Place.side_of(self, point: Vector) -> Side { side_from(@point, @heading, point) }

pub fn Curve.of(line: Line) -> Curve { Curve.through(line.knots, line.is_loop) }

pub fn Curve.through(knots: [Knot], is_loop: Bool) -> Curve {
  require knots.size >= 2
  claim identical(result.samples[0].point, knots[0].point())
  claim identical(
    result.samples[result.samples.size - 1].point,
    knots[if is_loop { 0 } else { knots.size - 1 }].point(),
  )
  claim result.samples[0].span == 0
  claim result.samples[result.samples.size - 1].span == knots.size - (if is_loop { 1 } else { 2 })

  var last = Sample { point: knots[0].point(), distance: 0.0, span: 0 }
  var samples: List<Sample> = [last]
  for span in 0..knots.size - (if is_loop { 0 } else { 1 }) {
    invariant identical(samples[samples.size - 1].point, knots[span % knots.size].point())

    arc = Arc.between(knots, is_loop, span, (span + 1) % knots.size)
    steps = (arc.start.distance_to(arc.end) / piece_length).ceil().to_int_clamped(1, 2000)
    for step in 1..=steps {
      point = if step == steps { arc.end } else { arc.point_at(step, steps) }
      last = Sample { point, distance: last.distance + last.point.distance_to(point), span }
      samples.push(last)
    }
  }

  Curve { samples }
}

pub fn Curve.length(self) -> F64 { @samples[@samples.size - 1].distance }

// Whether a loop has its inside on its right. If it crosses itself, its larger part decides.
pub fn Curve.is_clockwise(self) -> Bool {
  var doubled_area = 0.0
  for at in 1..@samples.size {
    doubled_area += @samples[at - 1].point.dot(@samples[at].point.turned_left())
  }

  doubled_area >= 0.0
}

// The place that's `share` of the way along the piece that ends at the sample `index`.
pub fn Curve.place_in_piece(self, index: Int, share: F64) -> Place {
  (start, end) = (@samples[index - 1], @samples[index])
  distance = start.distance + (end.distance - start.distance) * share
  Place {
    point: start.point + (end.point - start.point) * share,
    heading: (end.point - start.point).unit(),
    along: (distance / max(@length(), 1.0) * F64(line_end)).round().to_int_clamped(0, line_end),
    span: end.span,
  }
}

pub fn Curve.place_at(self, along: Along) -> Place {
  distance = @length() * F64(along) / F64(line_end)
  index = @samples.partition_point(it => it.distance < distance).clamp(1, @samples.size - 1)
  (start, end) = (@samples[index - 1].distance, @samples[index].distance)
  @place_in_piece(index, if end > start { (distance - start) / (end - start) } else { 0.0 })
}

// The place that's midway from a knot to the next.
pub fn Curve.middle_of(self, span: Int) -> Place {
  ends = List.filled_by(@samples.size - 1, at => at + 1).filter(at => @samples[at].span == span)
  @place_in_piece(ends[ends.size / 2], if ends.size % 2 == 0 { 0.0 } else { 0.5 })
}

pub fn Curve.place_nearest(self, point: Vector) -> Place {
  places = List.filled_by(@samples.size - 1, at => {
    @place_in_piece(at + 1, point.share_along(@samples[at].point, @samples[at + 1].point))
  })

  nearest = places.min_by(it => it.point.distance_to(point)) else panic("a curve has a piece")

  // At a corner, the heading is midway between those of the pieces that meet there. By either one
  // alone, a point beyond a sharp tip could seem to be inside it.
  var heading = Vector {}
  for place in places {
    if place.point.distance_to(nearest.point) < negligible { heading += place.heading }
  }

  // The headings cancel out where a line doubles back exactly.
  if heading.length() < negligible { nearest } else { Place { ..nearest, heading: heading.unit() } }
}

// The knots at the ends of a span, if the curve runs straight from the one to the other.
pub fn straight_ends(line: Line, span: Int) -> (Knot, Knot)? {
  from = span.floor_mod(line.knots.size)
  to = (from + 1) % line.knots.size
  if curves_at(line, from) or curves_at(line, to) { return none }
  (line.knots[from], line.knots[to])
}

// A smooth knot curves the spans on either side, unless it's in line with its neighbors.
fn curves_at(line: Line, index: Int) -> Bool {
  count = line.knots.size
  (back, here) = (line.knots[(index + count - 1) % count], line.knots[index])
  ahead = line.knots[(index + 1) % count]
  (here.x - back.x) * (ahead.y - here.y) != (here.y - back.y) * (ahead.x - here.x)
    and heading_at(line.knots, line.is_loop, index) is not none
}

// The cubic Bézier curve from one knot to the next.
data Arc { start: Vector, leaving: Vector, arriving: Vector, end: Vector }

fn Arc.between(knots: [Knot], is_loop: Bool, from: Int, to: Int) -> Arc {
  (start, end) = (knots[from].point(), knots[to].point())
  chord = end - start
  (first, second) = (heading_at(knots, is_loop, from), heading_at(knots, is_loop, to))

  // An end that's free to point anywhere mirrors the other, which gives an even bend.
  leaving = first else mirrored(second else chord.unit(), chord.unit())
  arriving = second else mirrored(leaving, chord.unit())
  Arc {
    start,
    leaving: start + leaving * handle_length(leaving, chord),
    arriving: end - arriving * handle_length(arriving, chord),
    end,
  }
}

// This gives the very same point if the arc is drawn from its other end.
fn Arc.point_at(self, step: Int, steps: Int) -> Vector {
  (t, u) = (F64(step) / F64(steps), F64(steps - step) / F64(steps))
  (@start * u + @leaving * (3.0 * t)) * (u * u) + (@arriving * (3.0 * u) + @end * t) * (t * t)
}

// The direction of the line as it passes a knot. There's none at a corner or a loose end.
fn heading_at(knots: [Knot], is_loop: Bool, index: Int) -> Vector? {
  count = knots.size
  is_loose_end = not is_loop and (index == 0 or index == count - 1)
  if is_loose_end or knots[index].is_corner { return none }
  here = knots[index].point()
  back = here - knots[(index + count - 1) % count].point()
  ahead = knots[(index + 1) % count].point() - here

  // The nearer neighbor counts for more, so that the line doesn't swing wide between close knots.
  (back.unit() * ahead.length().sqrt() + ahead.unit() * back.length().sqrt()).unit()
}

fn mirrored(heading: Vector, axis: Vector) -> Vector { axis * (2.0 * heading.dot(axis)) - heading }

// With handles of this length, knots that lie on a circle give that circle.
fn handle_length(heading: Vector, chord: Vector) -> F64 {
  chord.length() / (1.5 + 1.5 * max(heading.dot(chord.unit()), 0.0))
}
