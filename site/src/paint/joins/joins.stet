// Closes the gaps between ends that join. This changes the pieces that are painted, and never the
// lines themselves.
import ../../drawing/line { Line }
import ../grid { Point }
import ../pieces { Origin, Piece, pieces_of }
import ./bends { bend }
import ./ends { Join, has_loose_ends, is_closed, joins_of }
import ./facings { Facings, LegFacing, faced, facings_of }
import ./track { End, Leg, Track, is_track_for, piece_on }
import ./tracks { Tracks }

pub fn joins_in(lines: [Line]) -> List<Join> {
  claim every join in result { has_loose_ends(join, lines) }

  joins_of(lines, Tracks.of(lines.map(pieces_of)))
}

spec fn is_joined(end: End, joins: [Join]) -> Bool {
  any join in joins { join.has(end) }
}

spec fn has_a_join(line: Size, joins: [Join]) -> Bool {
  any join in joins { join.first.line == line or join.second.line == line }
}

// Where a line's pieces start or stop.
pub spec fn tip_of(all: [List<Piece>], end: End) -> Point? {
  pieces = try all.get(end.line)
  if end.is_last { pieces.last()?.end } else { pieces.first()?.start }
}

// Each line's pieces, as they're painted.
pub fn joined_pieces(lines: [Line]) -> List<List<Piece>> {
  claim result.size == lines.size

  // A line that joins nothing is just as it's drawn, and an end that joins nothing stays put.
  claim every line, it in lines {
    has_a_join(line, joins_in(lines)) or result[line] == pieces_of(it)
  }

  claim every end: End {
    is_joined(end, joins_in(lines)) or tip_of(result, end) == tip_of(lines.map(pieces_of), end)
  }

  // So a loop or a soft line is never changed.
  claim every line, it in lines {
    if it.is_loop or it.softness > 0 { result[line] == pieces_of(it) }
  }

  // The lines of a join meet at one point, between their ends, and no line has a break.
  claim every join in joins_in(lines) {
    tip_of(result, join.first) is some(meeting)
      and join.is_around(meeting)
      and tip_of(result, join.second) == meeting
  }

  claim every pieces in result {
    pieces.size > 0 and every at in 1..pieces.size { pieces[at - 1].end == pieces[at].start }
  }

  // Each line keeps its own colors, and is as hard as it was.
  claim every line, it in lines {
    keeps_its_colors(pieces_of(it), result[line])
      and every piece in result[line] { piece.softness == it.softness }
  }

  var pieces = lines.map(pieces_of)
  spec drawn = pieces
  var tracks = Tracks.of(pieces)
  joins = joins_of(lines, tracks)
  prove every join in joins { has_loose_ends(join, lines) }
  close(edit tracks, joins)
  facings = facings_of(joins, tracks, pieces)
  var has_join = List.filled(lines.size, false)
  for at, join in joins {
    invariant has_join.size == lines.size
      and every line, is_so in has_join { is_so == has_a_join(line, joins[..at]) }

    has_join[join.first.line] = true
    has_join[join.second.line] = true
  }

  prove every line, it in lines {
    if it.is_loop or it.softness > 0 { not has_join[line] }
  }

  for line, track in tracks.all {
    invariant pieces.size == lines.size and every other, it in pieces {
      if other < line and has_join[other] {
        follows(tracks.all[other], it) and keeps_its_colors(drawn[other], it)
      } else {
        it == drawn[other]
      }
    }

    prove is_track_for(pieces[line], track)
    if has_join[line] {
      pieces[line] = laid_along(line, track, pieces[line], facings)
    }
  }

  pieces
}

// Whether each painted piece is one of the drawn ones, apart from where it lies and which way its
// colors face.
pub spec fn keeps_its_colors(drawn: [Piece], painted: [Piece]) -> Bool {
  every piece in painted {
    any it in drawn {
      piece == Piece {
        ..it,
        start: piece.start,
        end: piece.end,
        left: it.paint(piece.origin.left),
        right: it.paint(piece.origin.right),
        origin: Origin { ..piece.origin, index: it.origin.index },
      }
    }
  }
}

fn close(edit tracks: Tracks, joins: [Join]) {
  proved require every join in joins { join.first.line < join.second.line < tracks.all.size }
  proved require every a in joins {
    every b in joins { a == b or not (a.has(b.first) or a.has(b.second)) }
  }

  claim tracks.matches(old tracks) and every join in joins { is_closed(join, tracks) }
  claim every end: End {
    is_joined(end, joins) or tracks.tip(end) == (old tracks).tip(end)
  }

  // Every gap is bridged first, so that no bend can stray into one.
  for join in joins {
    tracks.reroute(join.first, [join.middle()])
    tracks.reroute(join.second, [join.middle()])
  }

  for join in joins {
    if join.gap.0 != join.gap.1 { bend(edit tracks, join) }
  }
}

fn laid_along(line: Size, track: Track, pieces: [Piece], facings: Facings) -> List<Piece> {
  proved require is_track_for(pieces, track)
  claim follows(track, result) and keeps_its_colors(pieces, result)

  var laid = List<Piece>()
  for at in 0..track.size - 1 {
    invariant laid.size >= at and keeps_its_colors(pieces, laid)
    invariant leads_between(laid, track[0], track[at])

    own = piece_on(track, at, pieces)
    facing = facings.get(Leg { line, at }) else LegFacing {}
    var rest = faced(own, facing.first)
    for cut in facing.cuts {
      invariant rest.end == own.end and keeps_its_colors(pieces, [rest])

      laid.push(Piece { ..rest, end: cut.point })
      rest = Piece { ..faced(own, cut.facing), start: cut.point }
    }

    laid.push(rest)
  }

  laid
}

spec fn follows(track: Track, pieces: [Piece]) -> Bool {
  pieces.size > 0 and leads_between(pieces, track[0], track[track.size - 1])
}

spec fn leads_between(pieces: [Piece], from: Point, to: Point) -> Bool {
  if pieces.is_empty() { return from == to }
  pieces[0].start == from
    and pieces[pieces.size - 1].end == to
    and every at in 1..pieces.size { pieces[at - 1].end == pieces[at].start }
}
