// Which side of a line a point is on, and whether two segments cross. Every answer here comes from
// `offset_from`, and they differ only in what they make of a point that's in line.
// paint/joins/contact.stet asks the same of points in fine units, where nothing is rounded.
import ./line { Side }
import ./vector { Vector }

pub type Segment = [Vector; 2]

// This is negative on the left of someone who walks from `start`, and positive on their right.
inline fn offset_from(start: Vector, heading: Vector, point: Vector) -> F64 {
  heading.x * (point.y - start.y) - heading.y * (point.x - start.x)
}

inline fn offsets_from(way: Segment, segment: Segment) -> (F64, F64) {
  heading = way[1] - way[0]
  (offset_from(way[0], heading, segment[0]), offset_from(way[0], heading, segment[1]))
}

// A click has to choose a bank even if it's exactly in line, and then it gets the left one.
pub fn side_from(start: Vector, heading: Vector, point: Vector) -> Side {
  if offset_from(start, heading, point) <= 0.0 { :left } else { :right }
}

// Whether each goes right through the other. This is for telling whether a stroke crosses itself,
// so touching doesn't count. Nor does a rounding error, or a straight side could seem to.
pub inline fn cut_across(a: Segment, b: Segment) -> Bool {
  goes_through(a, b) and goes_through(b, a)
}

inline fn goes_through(segment: Segment, way: Segment) -> Bool {
  (from, to) = offsets_from(way, segment)
  from * to < -1e-9
}

// This is for cutting a stroke where it meets itself, which may be just where one segment leads to
// the next. So touching does count. Segments that are parallel have no one place to give.
pub fn meeting_of(a: Segment, b: Segment) -> Vector? {
  share = try share_in_line(a, b)
  _ = try share_in_line(b, a)
  a[0] + (a[1] - a[0]) * share
}

// How far along a segment it comes into line with `way`, from 0 to 1.
fn share_in_line(segment: Segment, way: Segment) -> F64? {
  (from, to) = offsets_from(way, segment)
  if from * to > 0.0 or (from - to).abs() < 1e-6 { none } else { from / (from - to) }
}

// This is 1 if a walk goes over a wall from its left to its right, -1 if it goes the other way, and
// otherwise 0. These are added up, so a walk through the point where two walls meet has to count
// just once. A point that's in line is therefore on the right. The left would do as well, but a
// change could alter a picture that has been saved.
pub fn rightward_crossing(walk: Segment, wall: Segment) -> Int {
  (start, end) = offsets_from(walk, wall)
  if (start < 0.0) == (end < 0.0) { return 0 }
  (from, to) = offsets_from(wall, walk)
  Int(from < 0.0) - Int(to < 0.0)
}
