// Decides which ends join. README.md gives the rule in words.
import ../../drawing/line { Line, page_height, page_width }
import ../grid { Point, fine_per_unit }
import ../pieces { is_at, point_at }
import ./contact { is_within, offsets_from, squared_distance, touches }
import ./track { End, Leg }
import ./tracks { Tracks, has_leg }

pub const widest_gap = 12

// `gap` has the points that the two ends are drawn at.
pub data Join { first: End, second: End, gap: (Point, Point) }

// A point counts as between two ends if it's no further from either than they are from each other.
pub fn Join.is_around(self, point: Point) -> Bool {
  width = squared_distance(@gap.0, @gap.1)
  squared_distance(@gap.0, point) <= width and squared_distance(@gap.1, point) <= width
}

pub fn Join.middle(self) -> Point {
  claim @is_around(result)

  Point { x: (@gap.0.x + @gap.1.x) / 2, y: (@gap.0.y + @gap.1.y) / 2 }
}

pub spec fn Join.has(self, end: End) -> Bool { @first == end or @second == end }

pub spec fn is_joined(end: End, joins: [Join]) -> Bool {
  any join in joins { join.has(end) }
}

pub spec fn has_a_join(line: Size, joins: [Join]) -> Bool {
  any join in joins { join.first.line == line or join.second.line == line }
}

pub spec fn is_closed(join: Join, tracks: Tracks) -> Bool {
  meeting = tracks.tip(join.first) else return false
  join.is_around(meeting) and tracks.tip(join.second) == meeting
}

// Whether every end but a join's own has stayed where it was.
pub spec fn moves_only(join: Join, before: Tracks, after: Tracks) -> Bool {
  every end: End { join.has(end) or after.tip(end) == before.tip(end) }
}

// The search for joins goes by place, so it keeps each end's point beside it.
data Candidate { end: End, point: Point }

spec fn Join.candidates(self) -> (Candidate, Candidate) {
  (Candidate { end: @first, point: @gap.0 }, Candidate { end: @second, point: @gap.1 })
}

pub spec fn has_loose_ends(join: Join, lines: [Line]) -> Bool {
  (first, second) = join.candidates()
  is_loose(first, lines) and is_loose(second, lines)
}

// An end of a hard, open line, which is inside the page and not on its edge.
spec fn is_loose(own: Candidate, lines: [Line]) -> Bool {
  it = lines.get(own.end.line) else return false
  knot = if own.end.is_last { it.last_knot() } else { it.knots[0] }
  it.softness == 0
    and not it.is_loop
    and is_at(own.point, knot)
    and 0 < knot.x < page_width
    and 0 < knot.y < page_height
}

spec fn could_join(a: Candidate, b: Candidate, lines: [Line], tracks: Tracks) -> Bool {
  (dx, dy) = (a.point.x - b.point.x, a.point.y - b.point.y)
  tracks.all.size == lines.size
    and is_loose(a, lines)
    and is_loose(b, lines)
    and a.end.line != b.end.line
    and dx * dx + dy * dy <= 144 * fine_per_unit * fine_per_unit
    and not are_parted(a, b, lines, tracks)
}

spec fn could_join_only(a: Candidate, b: Candidate, lines: [Line], tracks: Tracks) -> Bool {
  could_join(a, b, lines, tracks)
    and every other: Candidate { other == b or not could_join(a, other, lines, tracks) }
}

// Two ends join just if each could join the other, and no third. The earlier line's comes first.
pub spec fn is_a_join(join: Join, lines: [Line], tracks: Tracks) -> Bool {
  (first, second) = join.candidates()
  join.first.line < join.second.line
    and could_join_only(first, second, lines, tracks)
    and could_join_only(second, first, lines, tracks)
}

// `tracks` has the lines as they're drawn.
pub fn joins_of(lines: [Line], tracks: Tracks) -> List<Join> {
  proved require tracks.all.size == lines.size
  claim every join: Join { result.has(join) == is_a_join(join, lines, tracks) }

  ends = loose_ends(lines).sorted_by(it => it.point.x)
  var joins = List<Join>()
  for at, first in ends {
    invariant every join: Join {
      joins.has(join) == (ends[..at].has(join.candidates().0) and is_a_join(join, lines, tracks))
    }

    second = only_match(first, ends, lines, tracks) else continue
    if first.end.line < second.end.line and only_match(second, ends, lines, tracks) == first {
      joins.push(Join { first: first.end, second: second.end, gap: (first.point, second.point) })
    }
  }

  joins
}

fn loose_ends(lines: [Line]) -> List<Candidate> {
  claim every it: Candidate { result.has(it) == is_loose(it, lines) }

  var ends = List<Candidate>()
  for line, it in lines {
    if it.is_loop or it.softness > 0 { continue }
    for is_last in [false, true] {
      point = point_at(it.knots[if is_last { it.knots.size - 1 } else { 0 }])
      if is_inside_page(point) { ends.push(Candidate { end: End { line, is_last }, point }) }
    }
  }

  ends
}

pub fn is_inside_page(point: Point) -> Bool {
  0 < point.x < page_width * fine_per_unit and 0 < point.y < page_height * fine_per_unit
}

// The end that this one could join, unless there are several. `ends` go from left to right.
fn only_match(own: Candidate, ends: [Candidate], lines: [Line], tracks: Tracks) -> Candidate? {
  proved require tracks.all.size == lines.size, is_loose(own, lines)
  proved require ends.is_sorted_by(it => it.point.x)
  proved require every other: Candidate { ends.has(other) == is_loose(other, lines) }
  claim every other: Candidate {
    (result == other) == could_join_only(own, other, lines, tracks)
  }

  near = ends_near(own, ends)
  var found: Candidate? = none
  for at, other in near {
    invariant every earlier: Candidate {
      (found == earlier) == (near[..at].has(earlier) and could_join(own, earlier, lines, tracks))
    }

    if other.end.line == own.end.line or are_parted(own, other, lines, tracks) { continue }
    if found is some(earlier) and earlier != other { return none }
    found = other
  }

  found
}

// The nearest come first, since in a crowd of ends they're the likeliest to settle a match.
fn ends_near(own: Candidate, ends: [Candidate]) -> List<Candidate> {
  proved require ends.is_sorted_by(it => it.point.x)
  claim every other: Candidate {
    result.has(other) == (ends.has(other) and is_within(widest_gap, own.point, other.point))
  }

  reach = widest_gap * fine_per_unit
  rest = ends[ends.partition_point(other => other.point.x < own.point.x - reach)..]
  rest[..rest.partition_point(other => other.point.x <= own.point.x + reach)]
    .filter(other => is_within(widest_gap, own.point, other.point))
    .sorted_by(other => squared_distance(own.point, other.point))
}

// Whether a hard line comes between two ends. Joining them would take paint across it.
fn are_parted(a: Candidate, b: Candidate, lines: [Line], tracks: Tracks) -> Bool {
  proved require tracks.all.size == lines.size, a.end.line < lines.size, b.end.line < lines.size

  gap = [a.point, b.point]
  a.point != b.point and tracks.any_touching(gap, leg => {
    it = lines[leg.line]
    it.softness == 0
      and (it.is_loop or not is_near_an_end_in(gap, leg, tracks))
      and not stops_on(leg, a, b.point, tracks)
      and not stops_on(leg, b, a.point, tracks)
  })
}

// Whether a leg is in the last stretch of a line that ends in the gap.
fn is_near_an_end_in(gap: [Point], leg: Leg, tracks: Tracks) -> Bool {
  proved require has_leg(tracks.all, leg)

  track = tracks.all[leg.line]
  stays_by(gap, track[0], track[..leg.at + 1])
    or stays_by(gap, track[track.size - 1], track[leg.at + 1..])
}

fn stays_by(gap: [Point], end: Point, stretch: [Point]) -> Bool {
  touches(gap, [end]) and stretch.all(point => is_within(widest_gap, end, point))
}

// Whether an end is exactly on a leg, and comes to it from the side that `other` is on.
fn stops_on(leg: Leg, own: Candidate, other: Point, tracks: Tracks) -> Bool {
  proved require has_leg(tracks.all, leg), own.end.line < tracks.all.size

  wall = tracks.ends_of(leg)
  if not touches(wall, [own.point]) { return false }
  behind = tracks.inward(own.end).first_where(point => point != own.point) else return false
  (own_side, other_side) = offsets_from(wall, [behind, other])
  max(own_side, other_side) < 0 or min(own_side, other_side) > 0
}
