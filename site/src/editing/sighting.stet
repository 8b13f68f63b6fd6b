// Finds the bank whose color shows at a point. That goes by the lines as they're painted, which may
// be joined, or hidden by others that they lie along.
import ../drawing/curve { Curve, Place }
import ../drawing/line { Line, Side, page_height, page_width }
import ../drawing/segment { side_from }
import ../drawing/vector { Vector }
import ../paint/crossings { links_crossed }
import ../paint/grid { finished_grid }
import ../paint/joins/joins { joined_pieces }
import ../paint/outlook { Sight, side_seen }
import ../paint/pieces { Piece, position_of }
import ./aim { Spot, nearest_spot }

// A point that's exactly on a line counts as a hair to the right and lower, where its pixel is.
const hair = Vector { x: 0.01, y: 0.003 }

// Going by pixels puts a distance out by less than this.
const grain = 2.0

pub data PaintedLine { line: Size, pieces: List<Piece> }

// These are in the painter's order, so nothing depends on the order that they were drawn in.
pub fn painted_lines(lines: [Line]) -> List<PaintedLine> {
  order = List.filled_by(lines.size, at => at).sorted_by(at => lines[at])
  joined = joined_pieces(order.map(line => lines[line]))
  List.filled_by(lines.size, at => PaintedLine {
    line: order[at],
    pieces: joined[at].filter(piece => piece.start != piece.end),
  })
}

// `painted` comes from `painted_lines`, which is too slow to call for each move of the pointer.
pub fn spot_in_view(lines: [Line], painted: [PaintedLine], point: Vector) -> Spot? {
  // Nothing shows in the margin, so a line there is taken as it's drawn.
  if is_in_margin(point)
      and nearest_spot(lines, point) is some(spot)
      and is_in_margin(spot.place.point) {
    return spot
  }

  seen = nearest_sighting(painted, point + hair) else return nearest_spot(lines, point)
  found = painted[seen.rank]
  piece = piece_abreast(point, found.pieces, seen.at)
  Spot {
    line: found.line,
    place: drawn_place(point, piece, Curve.of(lines[found.line])),
    side: only_bank_facing(point + hair, piece, found.line, painted) else seen.bank,
  }
}

// A pixel's sight of the piece `at` of the painted line `rank`. That pixel is `distance` away.
data Sighting { distance: F64, sight: Sight, rank: Size, at: Size, bank: Side }

// What's seen by the nearest pixel that sees any line. No line is between that pixel and the
// point's own, since a nearer pixel would see it, so the paint that it's given reaches the point.
fn nearest_sighting(painted: [PaintedLine], point: Vector) -> Sighting? {
  own_pixel = Vector { x: point.x.floor(), y: point.y.floor() }
  var best: Sighting? = none
  for rank, it in painted {
    for at, piece in it.pieces {
      if best is some(rival) and distance_from(piece, point) > rival.distance + grain { continue }
      for link in links_crossed(piece, finished_grid) {
        distance = own_pixel.distance_to(Vector { x: F64(link.from.column), y: F64(link.from.row) })
        sight = Sight.of(piece, link, finished_grid)
        if best is some(rival) and (rival.distance, rival.sight) <= (distance, sight) { continue }
        best = Sighting {
          distance,
          sight,
          rank,
          at,
          bank: piece.origin.bank(side_seen(piece, link)),
        }
      }
    }
  }

  best
}

// The nearest pixel may be some way along a slanting line from the place that's really nearest.
fn piece_abreast(point: Vector, pieces: [Piece], from: Size) -> Piece {
  var at = Int(from)
  for step in [-1, 1] {
    while pieces.get(at + step) is some(next)
        and distance_from(next, point) < distance_from(pieces[at], point)
        and not links_crossed(next, finished_grid).is_empty() {
      at += step
    }
  }

  pieces[at]
}

// This is the curve's nearest place, unless the piece comes from somewhere else on it.
fn drawn_place(point: Vector, piece: Piece, curve: Curve) -> Place {
  share = point.share_along(position_of(piece.start), position_of(piece.end))
  (own, nearest) = (curve.place_in_piece(piece.origin.index + 1, share), curve.place_nearest(point))
  is_same = own.point.distance_to(nearest.point) <= grain and own.heading.dot(nearest.heading) > 0.0
  if is_same { nearest } else { own }
}

// Beyond a loose end both banks show, and the nearest pixel may be beside either. So this gives the
// one that faces the point, unless some other bank faces it from the same place.
fn only_bank_facing(point: Vector, piece: Piece, line: Size, painted: [PaintedLine]) -> Side? {
  (place, bank) = (nearest_on(piece, point), bank_facing(point, piece))
  for it in painted {
    for other in it.pieces {
      if distance_from(other, place) > grain { continue }
      if it.line != line or bank_facing(point, other) != bank { return none }
    }
  }

  bank
}

fn bank_facing(point: Vector, piece: Piece) -> Side {
  (start, end) = (position_of(piece.start), position_of(piece.end))
  piece.origin.bank(side_from(start, end - start, point))
}

fn nearest_on(piece: Piece, point: Vector) -> Vector {
  (start, end) = (position_of(piece.start), position_of(piece.end))
  start + (end - start) * point.share_along(start, end)
}

fn distance_from(piece: Piece, point: Vector) -> F64 { point.distance_to(nearest_on(piece, point)) }

fn is_in_margin(point: Vector) -> Bool {
  not (0.0 < point.x < F64(page_width) and 0.0 < point.y < F64(page_height))
}
