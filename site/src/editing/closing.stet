// Makes a loop of a stroke that ends near its start, since a small gap would let paint through. The
// points are a trail's, evenly spaced. `pixel` is the size of a screen's pixel, in page units.
import ../drawing/vector { Vector }
import ./curls { is_by_the_start, uncurled }
import ./fitting { Course, corner_arm, course_along, form_of_ring }

// These two are in pixels of the screen.
pub const closing_reach = 20.0
const smallest_loop = 12.0

// This counts points.
const longest_overshoot = 15

// Where the trail comes back to its start, if it does so at or shortly before its end.
pub fn closing_index(points: [Vector], pixel: F64) -> Int? {
  start = try points.first()
  distances = points.map(point => point.distance_to(start) / pixel)
  farthest = try distances.find_max_by(it => it)
  size = distances[farthest]
  if size < smallest_loop { return none }

  // All of a small stroke is near its start, so it has to come back closer, or a hook would close.
  reach = if size < 1.5 * closing_reach { size / 3.0 } else { closing_reach }
  tail = max(farthest, points.size - longest_overshoot)
  var nearest = tail + (try distances[tail..].find_min_by(it => it))
  if distances[nearest] > reach { return none }

  // The trail may have passed its start just before that, and the loop mustn't double back to it.
  while nearest > farthest and distances[nearest - 1] < distances[nearest] { nearest -= 1 }
  nearest
}

// The points have to stop at their `closing_index`.
pub fn loop_along(points: [Vector], pixel: F64) -> Course {
  ring = ring_from(points)
  form = form_of_ring(ring)
  whole = course_along(ring, form, pixel)
  if form == :outline and has_a_curl(whole) { started_later(ring, pixel) else whole } else { whole }
}

// A ring closes where the trail crosses itself. If it doesn't, its last few points are left out to
// ease the way to the start, though that way may then make a curl of its own.
fn ring_from(points: [Vector]) -> List<Vector> {
  eased = points[..points.size - 1 - corner_arm / 2]
  uncurled(points) else uncurled(eased) else eased.list()
}

// A hook or a sliver at a ring's start can be too fine for the curve, which then curls though the
// ring doesn't. This leaves out as little of the start as it takes.
fn started_later(ring: [Vector], pixel: F64) -> Course? {
  for start in 1..ring.size / 4 {
    if not is_by_the_start(ring[start], ring) { break }
    shorter = course_along(ring[start..], form_of_ring(ring[start..]), pixel)
    if not has_a_curl(shorter) { return shorter }
  }

  none
}

fn has_a_curl(course: Course) -> Bool {
  samples = course.curve().samples
  uncurled(samples[..samples.size - 1].map(sample => sample.point)) is not none
}
