// Decides which ends join. README.md gives the rule in words.
import ../../drawing/line { Line, page_height, page_width }
import ../grid { Point, fine_per_unit }
import ../pieces { point_at }
import ./contact { is_within, side_of, squared_distance, touches }
import ./tracks { Leg, Tracks, has_leg }

pub const widest_gap = 12

// `line` is an index into the layer's lines.
pub data End { line: Size, is_last: Bool, point: Point }

pub data Join { first: End, second: End }

pub fn Join.middle(self) -> Point {
  Point { x: (@first.point.x + @second.point.x) / 2, y: (@first.point.y + @second.point.y) / 2 }
}

// `tracks` has the lines as they're drawn.
pub fn joins_of(lines: [Line], tracks: Tracks) -> List<Join> {
  proved require tracks.all.size == lines.size

  ends = loose_ends(lines).sorted_by(end => end.point.x)
  var joins = List<Join>()
  for first in ends {
    second = only_match(first, ends, lines, tracks) else continue
    if first.line < second.line and only_match(second, ends, lines, tracks) == first {
      joins.push(Join { first, second })
    }
  }

  joins
}

fn loose_ends(lines: [Line]) -> List<End> {
  var ends = List<End>()
  for line, it in lines {
    if it.is_loop or it.softness > 0 { continue }
    for is_last in [false, true] {
      point = point_at(it.knots[if is_last { it.knots.size - 1 } else { 0 }])
      if is_inside_page(point) { ends.push(End { line, is_last, point }) }
    }
  }

  ends
}

pub fn is_inside_page(point: Point) -> Bool {
  0 < point.x < page_width * fine_per_unit and 0 < point.y < page_height * fine_per_unit
}

// The end that this one could join, unless there are several. `ends` go from left to right.
fn only_match(end: End, ends: [End], lines: [Line], tracks: Tracks) -> End? {
  reach = widest_gap * fine_per_unit
  from = ends.partition_point(other => other.point.x < end.point.x - reach)
  to = ends.partition_point(other => other.point.x <= end.point.x + reach)
  near = ends[from..to].filter(
    other => other.line != end.line and is_within(widest_gap, end.point, other.point)
  )

  // In a crowd of ends, the nearest are the likeliest to settle it.
  var found: End? = none
  for other in near.sorted_by(other => squared_distance(end.point, other.point)) {
    if are_parted(end, other, lines, tracks) { continue }
    if found is not none { return none }
    found = other
  }

  found
}

// Whether a hard line comes between two ends. Joining them would take paint across it.
fn are_parted(a: End, b: End, lines: [Line], tracks: Tracks) -> Bool {
  gap = [a.point, b.point]
  a.point != b.point and tracks.any_touching(gap, leg => {
    it = lines[leg.line]
    it.softness == 0
      and (it.is_loop or not is_near_an_end_in(gap, leg, tracks))
      and not stops_on(leg, a, b.point, tracks)
      and not stops_on(leg, b, a.point, tracks)
  })
}

// Whether a leg is in the last stretch of a line that ends in the gap.
fn is_near_an_end_in(gap: [Point], leg: Leg, tracks: Tracks) -> Bool {
  proved require has_leg(tracks.all, leg)

  track = tracks.all[leg.line]
  stays_by(gap, track[0], track[..leg.at + 1])
    or stays_by(gap, track[track.size - 1], track[leg.at + 1..])
}

fn stays_by(gap: [Point], end: Point, stretch: [Point]) -> Bool {
  touches(gap, [end]) and stretch.all(point => is_within(widest_gap, end, point))
}

// Whether an end is exactly on a leg, and comes to it from the side that `other` is on.
fn stops_on(leg: Leg, end: End, other: Point, tracks: Tracks) -> Bool {
  proved require has_leg(tracks.all, leg), end.line < tracks.all.size

  wall = tracks.ends_of(leg)
  if not touches(wall, [end.point]) { return false }
  behind =
    tracks.inward(end.line, end.is_last).first_where(point => point != end.point) else return false
  sides = [behind, other].map(point => side_of(wall[0], wall[1], point))
  sides.all(side => side < 0) or sides.all(side => side > 0)
}
