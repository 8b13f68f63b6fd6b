// Chooses a few of a trail's points as knots, whose curve follows it closely but leaves out the
// hand's tremble. `pixel` is the size of one of the screen's pixels, in page units.
import ../drawing/curve { Curve }
import ../drawing/line { Knot }
import ../drawing/segment { cut_across }
import ../drawing/vector { Vector }

// How far apart the points have to be, and how far the curve may miss them, in pixels of the
// screen.
pub const spacing = 4.0
const tolerance = 3.5

// This is in page units. The curve's samples are a little way apart, so even a perfect fit seems to
// miss slightly.
const least_tolerance = 2.5

// A turn is measured over this many points on either side.
pub const corner_arm = 4

// All that a trail settles about a line. The pen gives it the rest.
pub data Course { knots: List<Knot>, is_loop: Bool } where knots.size >= 2

pub fn Course.curve(self) -> Curve { Curve.through(@knots, @is_loop) }

// An outline is a loop that doesn't cross itself, and so has an inside to keep.
pub type Form = open | outline | crossed_loop

// A ring's last point leads on to its first.
pub fn form_of_ring(ring: [Vector]) -> Form {
  if crosses_itself(ring + [ring[0]]) { :crossed_loop } else { :outline }
}

// This starts from the ends and the corners, and adds knots until the curve fits.
pub fn course_along(points: [Vector], form: Form, pixel: F64) -> Course {
  is_loop = form != :open
  corners = corners_of(points, is_loop)
  var chosen = corners + [0]
  if not is_loop { chosen.push(points.size - 1) }
  if chosen.all(index => index == 0) { chosen.push(points.size / 2) }
  loop {
    chosen.sort()
    chosen.dedup()
    knots = chosen.map(index => Knot.at(points[index], is_corner: corners.has(index)))
    course = Course { knots, is_loop }
    path = course.curve()
    var strays = strays_from(path, points, chosen, max(tolerance * pixel, least_tolerance))
    if strays.is_empty() and form == :outline {
      strays = strays_where_pinched(path, points, chosen)
    }

    if strays.is_empty() { return course }
    chosen.extend(strays)
  }
}

// An outline needs a closer fit where its sides meet or cross, or its inner color would face out.
fn strays_where_pinched(path: Curve, points: [Vector], chosen: [Int]) -> List<Int> {
  strays = strays_from(path, points, chosen, 0.0)

  // A loop of two knots goes out and back the same way, so its sides meet all along but never
  // cross.
  if chosen.size == 2 { return strays }
  spans = crossing_spans(path)
  strays.filter(stray => spans.has(chosen.partition_point(index => index < stray) - 1))
}

// For each span of the curve that misses the trail, the point that it misses by the most.
fn strays_from(path: Curve, points: [Vector], chosen: [Int], allowed: F64) -> List<Int> {
  var strays = List<Int>()
  for span, samples in path.samples.chunks_by(sample => sample.span) {
    first = chosen[span] + 1
    misses = points[first..chosen.get(span + 1) else points.size].map(
      point => samples.map(sample => sample.point.distance_to(point)).min() else 0.0
    )

    worst = misses.find_max_by(it => it) else continue
    if misses[worst] > allowed { strays.push(first + worst) }
  }

  strays
}

// The points where the trail turns by more than 60 degrees, and more than it does nearby.
fn corners_of(points: [Vector], is_loop: Bool) -> List<Int> {
  var corners = List<Int>()
  last = points.size - 1
  if is_loop and last > corner_arm {
    arriving = points[last] - points[last - corner_arm]
    if arriving.unit().dot((points[corner_arm] - points[0]).unit()) < 0.5 { corners.push(0) }
  }

  straightness = List.filled_by(points.size, index => straightness_at(points, index))
  for index in corner_arm..points.size - corner_arm {
    nearby = straightness[index - corner_arm..index + corner_arm + 1]
    if straightness[index] < 0.5 and nearby.find_min_by(it => it) == corner_arm {
      corners.push(index)
    }
  }

  corners
}

// This is 1 where the trail goes straight on, and -1 where it doubles back.
fn straightness_at(points: [Vector], index: Int) -> F64 {
  if not (corner_arm <= index < points.size - corner_arm) { return 1.0 }
  arriving = points[index] - points[index - corner_arm]
  arriving.unit().dot((points[index + corner_arm] - points[index]).unit())
}

fn crosses_itself(path: [Vector]) -> Bool {
  for later in 1..path.size {
    if step_crossed_by(later, path) is not none { return true }
  }

  false
}

fn crossing_spans(path: Curve) -> Set<Int> {
  var spans = Set<Int>()
  points = path.samples.map(sample => sample.point)
  for later in 1..points.size {
    earlier = step_crossed_by(later, points) else continue
    for at in [earlier, later] { spans.add(path.samples[at].span) }
  }

  spans
}

// An earlier step that this one crosses. A step has the index of the point that it leads to.
fn step_crossed_by(later: Int, path: [Vector]) -> Int? {
  step = [path[later - 1], path[later]]
  for earlier in 1..later - 1 {
    if cut_across([path[earlier - 1], path[earlier]], step) { return earlier }
  }

  none
}
