// Closes the gaps between ends that join. This changes the pieces that are painted, and never the
// lines themselves.
import ../../drawing/line { Line }
import ../grid { Point }
import ../pieces { Origin, Piece, pieces_of }
import ./bends { close_gaps }
import ./ends { Join, has_a_join, has_loose_ends, is_joined, joins_of }
import ./facings { Facings, LegFacing, faced, facings_of }
import ./track { End, Leg, Track, is_track_for, piece_on }
import ./tracks { Tracks }

pub fn joins_in(lines: [Line]) -> List<Join> {
  claim every join in result { has_loose_ends(join, lines) }

  joins_of(lines, Tracks.of(lines.map(pieces_of)))
}

// Where a line's pieces start or stop.
pub spec fn tip_of(all: [List<Piece>], end: End) -> Point? {
  pieces = try all.get(end.line)
  if end.is_last { pieces.last()?.end } else { pieces.first()?.start }
}

// Each line's pieces, as they're painted.
pub fn joined_pieces(lines: [Line]) -> List<List<Piece>> {
  claim result.size == lines.size

  // A line that joins nothing is just as it's drawn, and an end that joins nothing stays put.
  claim every line, it in lines {
    has_a_join(line, joins_in(lines)) or result[line] == pieces_of(it)
  }

  claim every end: End {
    is_joined(end, joins_in(lines)) or tip_of(result, end) == tip_of(lines.map(pieces_of), end)
  }

  // So a loop or a soft line is never changed.
  claim every line, it in lines {
    if it.is_loop or it.softness > 0 { result[line] == pieces_of(it) }
  }

  // The lines of a join meet at one point, between their ends, and no line has a break.
  claim every join in joins_in(lines) {
    tip_of(result, join.first) is some(meeting)
      and join.is_around(meeting)
      and tip_of(result, join.second) == meeting
  }

  claim every pieces in result {
    pieces.size > 0 and every at in 1..pieces.size { pieces[at - 1].end == pieces[at].start }
  }

  // Each line keeps its own colors, and is as hard as it was.
  claim every line, it in lines {
    keeps_its_colors(pieces_of(it), result[line])
      and every piece in result[line] { piece.softness == it.softness }
  }

  drawn = lines.map(pieces_of)
  var tracks = Tracks.of(drawn)
  joins = joins_of(lines, tracks)
  prove every join in joins { has_loose_ends(join, lines) }
  close_gaps(edit tracks, joins)
  facings = facings_of(joins, tracks, drawn)
  with_joined_lines_laid(drawn, joins, tracks, facings)
}

// Whether each painted piece is one of the drawn ones, apart from where it lies and which way its
// colors face.
pub spec fn keeps_its_colors(drawn: [Piece], painted: [Piece]) -> Bool {
  every piece in painted {
    any it in drawn {
      piece == Piece {
        ..it,
        start: piece.start,
        end: piece.end,
        left: it.paint(piece.origin.left),
        right: it.paint(piece.origin.right),
        origin: Origin { ..piece.origin, index: it.origin.index },
      }
    }
  }
}

// Each line that joins another is laid along its track, and the rest stay as they're drawn.
fn with_joined_lines_laid(
  take pieces: List<List<Piece>>,
  joins: [Join],
  tracks: Tracks,
  facings: Facings,
) -> List<List<Piece>> {
  proved require pieces.size == tracks.all.size
  proved require every line, it in pieces { is_track_for(it, tracks.all[line]) }
  proved require every join in joins { join.first.line < join.second.line < pieces.size }
  claim result.size == (old pieces).size and every line, it in result {
    if has_a_join(line, joins) {
      follows(line, tracks.all[line], facings, it) and keeps_its_colors((old pieces)[line], it)
    } else {
      it == (old pieces)[line]
    }
  }

  has_join = lines_with_joins(joins, pieces.size)
  for line, track in tracks.all {
    if has_join[line] {
      pieces[line] = laid_along(line, track, pieces[line], facings)
    }
  }

  pieces
}

fn lines_with_joins(joins: [Join], count: Size) -> List<Bool> {
  proved require every join in joins { join.first.line < join.second.line < count }
  claim result.size == count and every line, is_so in result { is_so == has_a_join(line, joins) }

  var has_join = List.filled(count, false)
  for join in joins {
    has_join[join.first.line] = true
    has_join[join.second.line] = true
  }

  has_join
}

fn laid_along(line: Size, track: Track, pieces: [Piece], facings: Facings) -> List<Piece> {
  proved require is_track_for(pieces, track)
  claim follows(line, track, facings, result) and keeps_its_colors(pieces, result)

  var laid = List<Piece>()
  for at in 0..track.size - 1 {
    invariant laid.size >= at and keeps_its_colors(pieces, laid)
    invariant leads_between(laid, track[0], track[at])
    invariant laid.map(piece => piece.start) == points_passed(line, track, at, facings)

    own = piece_on(track, at, pieces)
    facing = facings.get(Leg { line, at }) else LegFacing {}
    var rest = faced(own, facing.first)
    for done, cut in facing.cuts {
      invariant laid.map(piece => piece.start) + [rest.start]
        == points_passed(line, track, at, facings)
          + [track[at]]
          + facing.cuts[..done].map(it => it.point)
      invariant rest.end == own.end and keeps_its_colors(pieces, [rest])

      laid.push(Piece { ..rest, end: cut.point })
      rest = Piece { ..faced(own, cut.facing), start: cut.point }
    }

    laid.push(rest)
  }

  laid
}

// Whether pieces go through every point of a track, in order, and no others but a twist's cuts.
spec fn follows(line: Size, track: Track, facings: Facings, pieces: [Piece]) -> Bool {
  pieces.size > 0
    and leads_between(pieces, track[0], track[track.size - 1])
    and pieces.map(piece => piece.start) == points_passed(line, track, track.size - 1, facings)
}

// The start of each of a track's first few legs, followed by the places where that leg is cut.
spec fn points_passed(line: Size, track: Track, legs: Size, facings: Facings) -> [Point] {
  require legs < track.size

  if legs == 0 { return [] }
  facing = facings.get(Leg { line, at: legs - 1 }) else LegFacing {}
  points_passed(line, track, legs - 1, facings)
    + [track[legs - 1]]
    + facing.cuts.map(it => it.point)
}

spec fn leads_between(pieces: [Piece], from: Point, to: Point) -> Bool {
  if pieces.is_empty() { return from == to }
  pieces[0].start == from
    and pieces[pieces.size - 1].end == to
    and every at in 1..pieces.size { pieces[at - 1].end == pieces[at].start }
}
