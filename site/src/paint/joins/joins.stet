// Closes the gaps between ends that join. This changes the pieces that are painted, and never the
// lines themselves.
import ../../drawing/line { Line }
import ../pieces { Piece, pieces_of }
import ./bends { bend }
import ./ends { joins_of }
import ./tracks { Track, Tracks }

// Each line's pieces, as they're painted.
pub fn joined_pieces(lines: [Line]) -> List<List<Piece>> {
  var pieces = lines.map(pieces_of)
  var tracks = Tracks.of(pieces)
  joins = joins_of(lines, tracks)
  var is_joined = List.filled(lines.size, false)
  for join in joins {
    for end in [join.first, join.second] {
      tracks.move(end.line, end.is_last, 0, join.middle())
      is_joined[end.line] = true
    }
  }

  // Every gap is bridged first, so that no bend can stray into one.
  for join in joins {
    if join.first.point != join.second.point { bend(edit tracks, join) }
  }

  for line, track in tracks.all {
    if is_joined[line] { pieces[line] = laid_along(track, pieces[line]) }
  }

  pieces
}

// The legs to a track's spare points have the colors of the line's ends.
fn laid_along(track: Track, pieces: [Piece]) -> List<Piece> {
  proved require track.size == pieces.size + 3

  List.filled_by(track.size - 1, at => Piece {
    ..pieces[(at - 1).clamp(0, pieces.size - 1)],
    start: track[at],
    end: track[at + 1],
  })
}
