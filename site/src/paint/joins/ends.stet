// Decides which ends join. README.md gives the rule in words.
import ../../drawing/line { Line, page_height, page_width }
import ../grid { Point, fine_per_unit }
import ../pieces { is_at, point_at }
import ./contact { is_within, side_of, squared_distance, touches }
import ./tracks { Leg, Tracks, has_leg }

pub const widest_gap = 12

// `line` is an index into the layer's lines.
pub data End { line: Size, is_last: Bool, point: Point }

pub data Join { first: End, second: End }

// A point counts as between two ends if it's no further from either than they are from each other.
pub fn Join.is_around(self, point: Point) -> Bool {
  gap = squared_distance(@first.point, @second.point)
  squared_distance(@first.point, point) <= gap and squared_distance(@second.point, point) <= gap
}

pub fn Join.middle(self) -> Point {
  claim @is_around(result)

  Point { x: (@first.point.x + @second.point.x) / 2, y: (@first.point.y + @second.point.y) / 2 }
}

pub spec fn Join.has(self, line: Size, is_last: Bool) -> Bool {
  (@first.line, @first.is_last) == (line, is_last)
    or (@second.line, @second.is_last) == (line, is_last)
}

pub spec fn is_closed(join: Join, tracks: Tracks) -> Bool {
  meeting = tracks.tip(join.first.line, join.first.is_last) else return false
  join.is_around(meeting) and tracks.tip(join.second.line, join.second.is_last) == meeting
}

// Whether every end but a join's own has stayed where it was.
pub spec fn moves_only(join: Join, before: Tracks, after: Tracks) -> Bool {
  every line: Size {
    every is_last: Bool {
      join.has(line, is_last) or after.tip(line, is_last) == before.tip(line, is_last)
    }
  }
}

// An end of a hard, open line, which is inside the page and not on its edge.
pub spec fn is_loose(end: End, lines: [Line]) -> Bool {
  it = lines.get(end.line) else return false
  knot = if end.is_last { it.last_knot() } else { it.knots[0] }
  it.softness == 0
    and not it.is_loop
    and is_at(end.point, knot)
    and 0 < knot.x < page_width
    and 0 < knot.y < page_height
}

pub spec fn could_join(a: End, b: End, lines: [Line], tracks: Tracks) -> Bool {
  (dx, dy) = (a.point.x - b.point.x, a.point.y - b.point.y)
  tracks.all.size == lines.size
    and is_loose(a, lines)
    and is_loose(b, lines)
    and a.line != b.line
    and dx * dx + dy * dy <= 144 * fine_per_unit * fine_per_unit
    and not are_parted(a, b, lines, tracks)
}

pub spec fn could_join_only(a: End, b: End, lines: [Line], tracks: Tracks) -> Bool {
  could_join(a, b, lines, tracks)
    and every other: End { other == b or not could_join(a, other, lines, tracks) }
}

// Two ends join just if each could join the other, and no third. The earlier line's comes first.
pub spec fn is_a_join(join: Join, lines: [Line], tracks: Tracks) -> Bool {
  join.first.line < join.second.line
    and could_join_only(join.first, join.second, lines, tracks)
    and could_join_only(join.second, join.first, lines, tracks)
}

// `tracks` has the lines as they're drawn.
pub fn joins_of(lines: [Line], tracks: Tracks) -> List<Join> {
  proved require tracks.all.size == lines.size
  claim every join: Join { result.has(join) == is_a_join(join, lines, tracks) }

  ends = loose_ends(lines).sorted_by(end => end.point.x)
  var joins = List<Join>()
  for at, first in ends {
    invariant every join: Join {
      joins.has(join) == (ends[..at].has(join.first) and is_a_join(join, lines, tracks))
    }

    second = only_match(first, ends, lines, tracks) else continue
    if first.line < second.line and only_match(second, ends, lines, tracks) == first {
      joins.push(Join { first, second })
    }
  }

  joins
}

fn loose_ends(lines: [Line]) -> List<End> {
  claim every end: End { result.has(end) == is_loose(end, lines) }

  var ends = List<End>()
  for line, it in lines {
    if it.is_loop or it.softness > 0 { continue }
    for is_last in [false, true] {
      point = point_at(it.knots[if is_last { it.knots.size - 1 } else { 0 }])
      if is_inside_page(point) { ends.push(End { line, is_last, point }) }
    }
  }

  ends
}

pub fn is_inside_page(point: Point) -> Bool {
  0 < point.x < page_width * fine_per_unit and 0 < point.y < page_height * fine_per_unit
}

// The end that this one could join, unless there are several. `ends` go from left to right.
fn only_match(end: End, ends: [End], lines: [Line], tracks: Tracks) -> End? {
  proved require tracks.all.size == lines.size, is_loose(end, lines)
  proved require ends.is_sorted_by(it => it.point.x)
  proved require every other: End { ends.has(other) == is_loose(other, lines) }
  claim every other: End {
    (result == other) == could_join_only(end, other, lines, tracks)
  }

  near = ends_near(end, ends)
  var found: End? = none
  for at, other in near {
    invariant every earlier: End {
      (found == earlier) == (near[..at].has(earlier) and could_join(end, earlier, lines, tracks))
    }

    if other.line == end.line or are_parted(end, other, lines, tracks) { continue }
    if found is some(earlier) and earlier != other { return none }
    found = other
  }

  found
}

// The nearest come first, since in a crowd of ends they're the likeliest to settle a match.
fn ends_near(end: End, ends: [End]) -> List<End> {
  proved require ends.is_sorted_by(it => it.point.x)
  claim every other: End {
    result.has(other) == (ends.has(other) and is_within(widest_gap, end.point, other.point))
  }

  reach = widest_gap * fine_per_unit
  rest = ends[ends.partition_point(other => other.point.x < end.point.x - reach)..]
  rest[..rest.partition_point(other => other.point.x <= end.point.x + reach)]
    .filter(other => is_within(widest_gap, end.point, other.point))
    .sorted_by(other => squared_distance(end.point, other.point))
}

// Whether a hard line comes between two ends. Joining them would take paint across it.
fn are_parted(a: End, b: End, lines: [Line], tracks: Tracks) -> Bool {
  proved require tracks.all.size == lines.size, a.line < lines.size, b.line < lines.size

  gap = [a.point, b.point]
  a.point != b.point and tracks.any_touching(gap, leg => {
    it = lines[leg.line]
    it.softness == 0
      and (it.is_loop or not is_near_an_end_in(gap, leg, tracks))
      and not stops_on(leg, a, b.point, tracks)
      and not stops_on(leg, b, a.point, tracks)
  })
}

// Whether a leg is in the last stretch of a line that ends in the gap.
fn is_near_an_end_in(gap: [Point], leg: Leg, tracks: Tracks) -> Bool {
  proved require has_leg(tracks.all, leg)

  track = tracks.all[leg.line]
  stays_by(gap, track[0], track[..leg.at + 1])
    or stays_by(gap, track[track.size - 1], track[leg.at + 1..])
}

fn stays_by(gap: [Point], end: Point, stretch: [Point]) -> Bool {
  touches(gap, [end]) and stretch.all(point => is_within(widest_gap, end, point))
}

// Whether an end is exactly on a leg, and comes to it from the side that `other` is on.
fn stops_on(leg: Leg, end: End, other: Point, tracks: Tracks) -> Bool {
  proved require has_leg(tracks.all, leg), end.line < tracks.all.size

  wall = tracks.ends_of(leg)
  if not touches(wall, [end.point]) { return false }
  behind =
    tracks.inward(end.line, end.is_last).first_where(point => point != end.point) else return false
  sides = [behind, other].map(point => side_of(wall[0], wall[1], point))
  sides.all(side => side < 0) or sides.all(side => side > 0)
}
