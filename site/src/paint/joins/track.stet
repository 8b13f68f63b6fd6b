// A track has the points that a line is painted through. It has a leg for each of the line's
// pieces, and one more at each end, which is called a bridge. A bridge has no length until it's
// stretched to a join. Only this file knows where the bridges stop and the pieces start.
import ../grid { Fine, Point }
import ../pieces { Piece }
import ./contact { doubles_back }

pub type Track = List<Point> where it.size >= 4

// One of a line's two ends. `line` is an index into the layer's lines.
pub data End { line: Size, is_last: Bool }

// The part of a line's track from its point `at` to the next.
pub data Leg { line: Size, at: Size }

pub fn track_of(pieces: [Piece]) -> Track {
  proved require pieces.size > 0

  start = pieces[0].start
  [start, start] + pieces.map(piece => piece.end) + [pieces[pieces.size - 1].end]
}

// This stays true however the track's points are moved.
pub spec fn is_track_for(pieces: [Piece], track: Track) -> Bool { track.size == pieces.size + 3 }

// The piece that's painted on a leg. A bridge has the colors of the piece next to it.
pub fn piece_on(track: Track, at: Size, pieces: [Piece]) -> Piece {
  proved require is_track_for(pieces, track), at < track.size - 1

  Piece { ..pieces[(at - 1).clamp(0, pieces.size - 1)], start: track[at], end: track[at + 1] }
}

// Turns a leg's number along its track into its number from one end, or the other way round.
pub fn counted_from(end: End, track: Track, at: Size) -> Size {
  proved require at < track.size - 1

  if end.is_last { track.size - 2 - at } else { at }
}

// The other half of a line is left for its other end.
pub fn middle_of(track: Track) -> Size { (track.size - 1) / 2 }

// The rest of these are given a track that starts from the end that they're about.

pub fn bridge_at(end: End, inward: Track) -> Leg {
  Leg { line: end.line, at: counted_from(end, inward, 0) }
}

// The line's own end, and the next point in from it.
pub fn end_piece(inward: Track) -> [Point; 2] { [inward[1], inward[2]] }

// Whether the bridge runs back along its own line.
pub fn bridges_backward(inward: Track) -> Bool { doubles_back(inward[2], inward[1], inward[0]) }

// Where the first points go if so many pieces bend, to bring the line's own end to `meeting`. Each
// goes a little less far than the one before, and the bridge is left with no length.
pub fn bent_to(meeting: Point, inward: Track, pieces: Size) -> List<Point>? {
  claim if result is some(moved) { 0 < moved.size <= middle_of(inward) and moved[0] == meeting }

  bending = min(pieces, middle_of(inward) - 1)
  (dx, dy) = (meeting.x - inward[1].x, meeting.y - inward[1].y)
  var moved = List.filled(bending + 1, meeting)
  for at in 0..bending {
    (point, part) = (inward[at + 1], i128(bending - at))
    moved[at + 1] = Point {
      x: try Fine.of(point.x + dx * part / bending),
      y: try Fine.of(point.y + dy * part / bending),
    }
  }

  moved
}
