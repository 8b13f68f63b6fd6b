// A join starts as a straight bridge between its two ends. That holds paint in, but if the lines
// run past each other they stick out, and beyond their crossing each shows its inner color outside.
// So they're bent until the ends themselves meet, as far as that disturbs no other line.
import ../grid { Point, farthest }
import ./contact { crossings, is_untangled, is_within, offsets_from }
import ./ends { Join, is_closed, is_inside_page, is_joined, moves_only, widest_gap }
import ./track { End, Leg, Track, bent_to, counted_from, end_piece, middle_of }
import ./tracks { Tracks, has_leg }

// How many legs of each line bend. A leg is about 3 units long.
const usual_legs = 24
const fewest_legs = 3

// A line near a join, from the meeting point inward. Only the points before `anchor` move.
data Tail { end: End, bridged: List<Point>, bent: List<Point>, anchor: Size }
  where bent.size == bridged.size and 0 < anchor < bent.size

pub fn close_gaps(edit tracks: Tracks, joins: [Join]) {
  proved require every join in joins { join.first.line < join.second.line < tracks.all.size }
  proved require every a in joins {
    every b in joins { a == b or not (a.has(b.first) or a.has(b.second)) }
  }

  claim tracks.matches(old tracks) and every join in joins { is_closed(join, tracks) }
  claim every end: End {
    is_joined(end, joins) or tracks.tip(end) == (old tracks).tip(end)
  }

  // Every gap is bridged first, so that no bend can stray into one.
  for join in joins {
    tracks.reroute(join.first, [join.middle()])
    tracks.reroute(join.second, [join.middle()])
  }

  for join in joins {
    if join.gap.0 != join.gap.1 { bend(edit tracks, join) }
  }
}

// The join has to be bridged already. It stays that way if there's no room to bend.
fn bend(edit tracks: Tracks, join: Join) {
  proved require join.first.line < tracks.all.size, join.second.line < tracks.all.size
  proved require join.first.line != join.second.line
  claim tracks.matches(old tracks)
  claim if is_closed(join, old tracks) { is_closed(join, tracks) }
  claim moves_only(join, old tracks, tracks)

  (a, b) = tails_for(join, tracks) else return
  tracks.reroute(a.end, a.bent[..a.anchor])
  tracks.reroute(b.end, b.bent[..b.anchor])
}

// The gentlest bend that there's room for.
fn tails_for(join: Join, tracks: Tracks) -> (Tail, Tail)? {
  proved require join.first.line < tracks.all.size, join.second.line < tracks.all.size

  first = tracks.inward(join.first)
  second = tracks.inward(join.second)

  // Lines that cross at a sharp angle do so far from their ends, and have to bend from beyond that.
  close = max(points_beside(first, second), points_beside(second, first))
  for choice in [corner_of(first, second), join.middle()] {
    meeting = choice else continue
    if not join.is_around(meeting) { continue }
    var legs = max(usual_legs, close)
    while legs >= fewest_legs {
      a = try Tail.of(join.first, first, meeting, legs, close)
      b = try Tail.of(join.second, second, meeting, legs, close)
      if is_untangled(path_of(a.bent, b.bent)) and disturbs_nothing(a, b, tracks) { return (a, b) }
      legs = legs * 3 / 4
    }
  }

  none
}

// Where two lines would meet if each were only lengthened or shortened, which keeps their shape.
fn corner_of(first: Track, second: Track) -> Point? {
  [end, behind] = end_piece(first)
  offsets = offsets_from(end_piece(second), [end, behind])
  (end_side, behind_side) = (F64(offsets.0), F64(offsets.1))
  if end_side == behind_side { return none }
  share = end_side / (end_side - behind_side)
  Point {
    x: try (F64(end.x) + F64(behind.x - end.x) * share).round().to_int(-farthest, farthest),
    y: try (F64(end.y) + F64(behind.y - end.y) * share).round().to_int(-farthest, farthest),
  }
}

// The first point, from `from` on, where a track isn't as close to another as two ends that join.
// The extra unit is because the points of the two aren't abreast.
pub fn points_beside(track: Track, other: Track, from: Size = 0) -> Size {
  half = other[..middle_of(other) + 1]

  // Each point is likely to be beside the same stretch as the last.
  var abreast = 0
  for at in from..middle_of(track) {
    ahead = half[abreast..].find_where(it => is_within(widest_gap + 1, track[at], it))
    abreast = ahead.map(steps => abreast + steps)
      else half.find_where(it => is_within(widest_gap + 1, track[at], it))
      else return at
  }

  middle_of(track)
}

// The tail is at least `close` points long, so that it takes in any place where the lines cross.
fn Tail.of(end: End, track: Track, meeting: Point, legs: Size, close: Size) -> Tail? {
  claim if result is some(tail) {
    tail.end == end and tail.bent[0] == meeting and tail.anchor < track.size
  }

  moved = try bent_to(meeting, track, legs)
  anchor = moved.size
  bridged = track[..min(max(anchor, close), middle_of(track)) + 2].list()
  Tail { end, bridged, bent: moved + bridged[anchor..], anchor }
}

fn Tail.has(self, leg: Leg, tracks: Tracks) -> Bool {
  proved require has_leg(tracks.all, leg)

  leg.line == @end.line and counted_from(@end, tracks.all[leg.line], leg.at) < @bent.size - 1
}

// The way along one tail to the join, and on along the other.
fn path_of(first: [Point], second: [Point]) -> List<Point> {
  var path = first.reversed() + second
  path.dedup()
  path
}

// A bend mustn't carry a line over another, or away from one that it's sealed against, or off the
// page's edge. So the only lines that it may sweep over are those that go right across it.
fn disturbs_nothing(a: Tail, b: Tail, tracks: Tracks) -> Bool {
  var swept = List<Leg>()
  for tail in [a, b] {
    invariant every leg in swept { has_leg(tracks.all, leg) }

    for at in 0..tail.anchor {
      if not is_inside_page(tail.bridged[at]) or not is_inside_page(tail.bent[at]) { return false }
      shape = [tail.bridged[at], tail.bridged[at + 1], tail.bent[at + 1], tail.bent[at]]
      swept.append(tracks.touching(shape))
    }
  }

  var by_line = Map<Size, Set<[Point; 2]>>()
  for leg in swept {
    if a.has(leg, tracks) or b.has(leg, tracks) { continue }
    by_line.get_or_insert(leg.line, Set()).add(tracks.ends_of(leg))
  }

  (bridged, bent) = (path_of(a.bridged, b.bridged), path_of(a.bent, b.bent))
  by_line.all((_, segments) => {
    before = crossings(bridged, segments.keys()) else return false
    after = crossings(bent, segments.keys()) else return false
    before > 0 and after > 0 and before % 2 == after % 2
  })
}
