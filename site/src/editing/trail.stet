// A trail is the path of the pointer, in page units. This turns one into the course of a line.
// `pixel` is the size of one of the screen's pixels, in page units.
import ../drawing/line { Knot }
import ../drawing/vector { Vector }
import ./closing { closing_index, loop_along }
import ./fitting { Course, course_along, spacing }
import ./snapping { snapped_to_edge }

// A trail that went nowhere makes no line.
pub fn fitted(trail: [Vector], pixel: F64) -> Course? {
  var points = evenly_spaced(trail, spacing * pixel)
  if points.size < 3 { return none }
  if closing_index(points, pixel) is some(end) { return loop_along(points[..end + 1], pixel) }

  for end in [0, points.size - 1] { points[end] = snapped_to_edge(points[end], pixel) }
  course_along(points, :open, pixel)
}

// The same for a trail that's to be one straight line. Both its ends could snap to one place.
pub fn straightened(trail: [Vector], pixel: F64) -> Course? {
  points = evenly_spaced(trail, spacing * pixel)
  if points.size < 3 { return none }
  knots = [0, points.size - 1].map(end => Knot.at(snapped_to_edge(points[end], pixel)))
  if knots[0] == knots[1] { none } else { Course { knots, is_loop: false } }
}

// Whether the stroke would become a loop if it ended now.
pub fn would_close(trail: [Vector], pixel: F64) -> Bool {
  closing_index(evenly_spaced(trail, spacing * pixel), pixel) is not none
}

fn evenly_spaced(trail: [Vector], gap: F64) -> List<Vector> {
  var last = trail.first() else return []
  var points: List<Vector> = [last]
  for point in trail {
    while last.distance_to(point) >= gap {
      last += (point - last).unit() * gap
      points.push(last)
    }
  }

  points[points.size - 1] = trail[trail.size - 1]
  points
}
