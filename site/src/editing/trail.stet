// A trail is the path of the pointer. This turns one into a few knots, whose curve follows it
// closely but leaves out the hand's tremble. The lengths here are in pixels of the screen, and
// `pixel` is the size of one in page units.
import ../drawing/curve { Curve }
import ../drawing/line { Knot, page_height, page_width }
import ../drawing/segment { cut_across }
import ../drawing/vector { Vector }
import ./closing { smallest_twist, untwisted }

const spacing = 4.0
const tolerance = 3.5

// A stroke that ends this close to its start is a loop, and one that ends this close to the page's
// edge goes all the way to it. A small gap would let paint through.
pub const closing_reach = 20.0
const edge_reach = 12.0
const smallest_loop = 12.0

// These two count points, which are `spacing` apart.
const corner_arm = 4
const longest_overshoot = 15

// All that a trail settles about a line. The pen gives it the rest.
pub data Course { knots: List<Knot>, is_loop: Bool } where knots.size >= 2

fn Course.curve(self) -> Curve { Curve.through(@knots, @is_loop) }

// A trail that went nowhere makes no line.
pub fn fitted(trail: [Vector], pixel: F64) -> Course? {
  var points = evenly_spaced(trail, spacing * pixel)
  if points.size < 3 { return none }
  if closing_index(points, pixel) is some(end) { return loop_along(points[..end + 1], pixel) }

  for end in [0, points.size - 1] { points[end] = snapped_to_edge(points[end], pixel) }
  course_along(points, pixel, is_loop: false)
}

// The same for a trail that's to be one straight line. Both its ends could snap to one place.
pub fn straightened(trail: [Vector], pixel: F64) -> Course? {
  points = evenly_spaced(trail, spacing * pixel)
  if points.size < 3 { return none }
  knots = [0, points.size - 1].map(end => Knot.at(snapped_to_edge(points[end], pixel)))
  if knots[0] == knots[1] { none } else { Course { knots, is_loop: false } }
}

fn loop_along(points: [Vector], pixel: F64) -> Course {
  // With no crossing to close at, the last few points are left out, to ease the way to the start.
  eased = points[..points.size - 1 - corner_arm / 2]
  ring = untwisted(points) else untwisted(eased) else eased.list()
  whole = course_along(ring, pixel, is_loop: true)
  if not has_a_twist(whole) or crosses_itself(ring + [ring[0]]) { return whole }

  // A hook or a sliver at the start can be too fine for the curve, which then has to start later.
  for start in 1..ring.size / 4 {
    if ring[start].distance_to(ring[0]) >= smallest_twist { break }
    shorter = course_along(ring[start..], pixel, is_loop: true)
    if not has_a_twist(shorter) { return shorter }
  }

  whole
}

fn has_a_twist(it: Course) -> Bool {
  samples = it.curve().samples
  untwisted(samples[..samples.size - 1].map(sample => sample.point)) is not none
}

fn course_along(points: [Vector], pixel: F64, is_loop: Bool) -> Course {
  corners = corners_of(points, is_loop)
  is_outline = is_loop and not crosses_itself(points + [points[0]])
  var chosen = corners + [0]
  if not is_loop { chosen.push(points.size - 1) }
  if chosen.all(index => index == 0) { chosen.push(points.size / 2) }
  loop {
    chosen.sort()
    chosen.dedup()
    knots = chosen.map(index => Knot.at(points[index], is_corner: corners.has(index)))
    course = Course { knots, is_loop }
    path = course.curve()

    // The curve's samples are a little way apart, so even a perfect fit seems to miss slightly.
    var strays = strays_from(path, points, chosen, max(tolerance * pixel, 2.5))

    // A shape needs a closer fit where its sides meet or cross, or its inner color would face out.
    if strays.is_empty() and is_outline {
      spans = crossing_spans(path)
      strays = strays_from(path, points, chosen, 0.0).filter(stray => {
        knots.size < 3 or spans.has(chosen.partition_point(index => index < stray) - 1)
      })
    }

    if strays.is_empty() { return course }
    chosen.extend(strays)
  }
}

// Whether the stroke would become a loop if it ended now.
pub fn would_close(trail: [Vector], pixel: F64) -> Bool {
  closing_index(evenly_spaced(trail, spacing * pixel), pixel) is not none
}

fn evenly_spaced(trail: [Vector], gap: F64) -> List<Vector> {
  var last = trail.first() else return []
  var points: List<Vector> = [last]
  for point in trail {
    while last.distance_to(point) >= gap {
      last += (point - last).unit() * gap
      points.push(last)
    }
  }

  points[points.size - 1] = trail[trail.size - 1]
  points
}

// Where the trail comes back to its start, if it does so at or shortly before its end.
fn closing_index(points: [Vector], pixel: F64) -> Int? {
  start = try points.first()
  distances = points.map(point => point.distance_to(start) / pixel)
  farthest = try distances.find_max_by(it => it)
  size = distances[farthest]
  if size < smallest_loop { return none }

  // All of a small stroke is near its start, so it has to come back closer, or a hook would close.
  reach = if size < 1.5 * closing_reach { size / 3.0 } else { closing_reach }
  tail = max(farthest, points.size - longest_overshoot)
  var nearest = tail + (try distances[tail..].find_min_by(it => it))
  if distances[nearest] > reach { return none }

  // The trail may have passed its start just before that, and the loop mustn't double back to it.
  while nearest > farthest and distances[nearest - 1] < distances[nearest] { nearest -= 1 }
  nearest
}

fn crosses_itself(path: [Vector]) -> Bool {
  for later in 1..path.size {
    if step_crossed_by(later, path) is not none { return true }
  }

  false
}

fn crossing_spans(path: Curve) -> Set<Int> {
  var spans = Set<Int>()
  points = path.samples.map(sample => sample.point)
  for later in 1..points.size {
    earlier = step_crossed_by(later, points) else continue
    for at in [earlier, later] { spans.add(path.samples[at].span) }
  }

  spans
}

// An earlier step that this one crosses. A step has the index of the point that it leads to.
fn step_crossed_by(later: Int, path: [Vector]) -> Int? {
  step = [path[later - 1], path[later]]
  for earlier in 1..later - 1 {
    if cut_across([path[earlier - 1], path[earlier]], step) { return earlier }
  }

  none
}

pub fn snapped_to_edge(point: Vector, pixel: F64) -> Vector {
  reach = edge_reach * pixel
  Vector {
    x: snapped(point.x, F64(page_width), reach),
    y: snapped(point.y, F64(page_height), reach),
  }
}

fn snapped(value: F64, far_edge: F64, reach: F64) -> F64 {
  if 0.0 < value < reach { return 0.0 }
  if far_edge - reach < value < far_edge { far_edge } else { value }
}

// The points where the trail turns by more than 60 degrees, and more than it does nearby.
fn corners_of(points: [Vector], is_loop: Bool) -> List<Int> {
  var corners = List<Int>()
  last = points.size - 1
  if is_loop and last > corner_arm {
    arriving = points[last] - points[last - corner_arm]
    if arriving.unit().dot((points[corner_arm] - points[0]).unit()) < 0.5 { corners.push(0) }
  }

  straightness = List.filled_by(points.size, index => straightness_at(points, index))
  for index in corner_arm..points.size - corner_arm {
    nearby = straightness[index - corner_arm..index + corner_arm + 1]
    if straightness[index] < 0.5 and nearby.find_min_by(it => it) == corner_arm {
      corners.push(index)
    }
  }

  corners
}

// This is 1 where the trail goes straight on, and -1 where it doubles back.
fn straightness_at(points: [Vector], index: Int) -> F64 {
  if not (corner_arm <= index < points.size - corner_arm) { return 1.0 }
  arriving = points[index] - points[index - corner_arm]
  arriving.unit().dot((points[index + corner_arm] - points[index]).unit())
}

// For each span of the curve that misses the trail, the point that it misses by the most.
fn strays_from(path: Curve, points: [Vector], chosen: [Int], allowed: F64) -> List<Int> {
  var strays = List<Int>()
  for span, samples in path.samples.chunks_by(sample => sample.span) {
    first = chosen[span] + 1
    misses = points[first..chosen.get(span + 1) else points.size].map(
      point => samples.map(sample => sample.point.distance_to(point)).min() else 0.0
    )

    worst = misses.find_max_by(it => it) else continue
    if misses[worst] > allowed { strays.push(first + worst) }
  }

  strays
}
