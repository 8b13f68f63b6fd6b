// How near things are to each other, worked out exactly, so that nothing here needs a tolerance.
// Whether two segments meet is asked in three ways, which differ over an end that's just on the
// other segment: `touches` counts it, `cut_across` doesn't, and `crossings` tries it on each side.
import ../geometry { turn }
import ../grid { Point, fine_per_unit }

pub fn is_within(units: u8, a: Point, b: Point) -> Bool {
  reach = Int(units) * fine_per_unit
  squared_distance(a, b) <= reach * reach
}

pub fn squared_distance(a: Point, b: Point) -> Int {
  (a.x - b.x) * (a.x - b.x) + (a.y - b.y) * (a.y - b.y)
}

// Whether two convex shapes have any point in common. Each is given by its corners, in order, and
// may be just a segment or a point. Walls that only touch still seal, so that has to count.
pub fn touches(a: [Point], b: [Point]) -> Bool {
  not are_apart(a, b, point => point.x)
    and not are_apart(a, b, point => point.y)
    and not has_a_dividing_side(a, b)
    and not has_a_dividing_side(b, a)
}

fn has_a_dividing_side(shape: [Point], other: [Point]) -> Bool {
  for at, start in shape {
    end = shape[(at + 1) % shape.size]
    if are_apart(shape, other, point => offset_from(start, end, point)) { return true }
  }

  false
}

fn are_apart(a: [Point], b: [Point], measure: fn(Point) -> Int) -> Bool {
  a.all(first => b.all(second => measure(first) < measure(second)))
    or a.all(first => b.all(second => measure(first) > measure(second)))
}

// Whether no step of a path touches any but the one before it and the one after.
pub fn is_untangled(path: [Point]) -> Bool {
  longest = longest_step(path)
  for later in 3..path.size {
    var earlier = 1
    while earlier < later - 1 {
      if touches(path[earlier - 1..earlier + 1], path[later - 1..later + 1]) { return false }

      // From far away, it takes the path many steps to get here.
      earlier += max(span_between(path[earlier], path[later]) / longest - 1, 1)
    }
  }

  true
}

pub fn longest_step(path: [Point]) -> Int {
  var longest = 1
  for at in 1..path.size { longest = max(longest, span_between(path[at - 1], path[at])) }
  longest
}

pub fn span_between(a: Point, b: Point) -> Int { max((a.x - b.x).abs(), (a.y - b.y).abs()) }

// Whether each goes right through the other, which makes a point that neither has as an end.
pub fn cut_across(a: [Point; 2], b: [Point; 2]) -> Bool {
  goes_through(a, b) and goes_through(b, a)
}

fn goes_through(segment: [Point; 2], way: [Point; 2]) -> Bool {
  (from, to) = offsets_from(way, segment)
  min(from, to) < 0 < max(from, to)
}

// How many times some segments cross a path. There's no answer if they graze it, or stop on it,
// since then it depends on which side a point that's exactly on it is taken to be.
pub fn crossings(path: [Point], segments: [[Point; 2]]) -> Size? {
  (leftward, rightward) = (steps_crossed(path, segments, -1), steps_crossed(path, segments, 1))
  if leftward.size == rightward.size { leftward.size } else { none }
}

fn steps_crossed(path: [Point], segments: [[Point; 2]], side: i8) -> List<Size> {
  var found = List<Size>()
  for at in 1..path.size {
    step = [path[at - 1], path[at]]
    for segment in segments {
      if straddles(step, segment, side) and straddles(segment, step, side) { found.push(at) }
    }
  }

  found
}

// Whether just one end of a segment is strictly on a side of `way`: -1 for left, or 1 for right.
// An end that's in line counts as on the other side, so a crossing where two segments meet is
// counted just once.
fn straddles(segment: [Point; 2], way: [Point; 2], side: i8) -> Bool {
  (from, to) = offsets_from(way, segment)
  (side * from > 0) != (side * to > 0)
}

// Whether the way from `start` turns right round at `turning`, to get to `end`.
pub fn doubles_back(start: Point, turning: Point, end: Point) -> Bool {
  offset_from(start, turning, end) == 0
    and (start.x - turning.x) * (end.x - turning.x) + (start.y - turning.y) * (end.y - turning.y)
      > 0
}

// This is negative on the left of the way from `start` to `end`, and positive on its right.
pub fn offset_from(start: Point, end: Point, point: Point) -> Int {
  claim result == turn(start, end, point)

  (end.x - start.x) * (point.y - start.y) - (end.y - start.y) * (point.x - start.x)
}

pub inline fn offsets_from(way: [Point; 2], points: [Point; 2]) -> (Int, Int) {
  (offset_from(way[0], way[1], points[0]), offset_from(way[0], way[1], points[1]))
}
