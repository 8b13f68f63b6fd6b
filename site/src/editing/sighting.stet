// Finds the bank whose color shows at a point. That goes by the lines as they're painted, which may
// be joined, or hidden by others that they lie along.
import ../drawing/curve { Curve, Place }
import ../drawing/line { Line, Side, page_height, page_width }
import ../drawing/segment { side_from }
import ../drawing/vector { Vector }
import ../paint/crossings { links_crossed }
import ../paint/grid { finished_grid }
import ../paint/joins/joins { joined_pieces }
import ../paint/outlook { Sight, side_seen }
import ../paint/pieces { Piece, in_painting_order, position_of }
import ./aim { Spot, nearest_spot }

// A point that's exactly on a line counts as a hair to the right and lower, where its pixel is.
const hair = Vector { x: 0.01, y: 0.003 }

// Going by pixels puts a distance out by less than this.
const grain = 2.0

// It has no pieces of no length.
data PaintedLine { drawn: Line, pieces: List<Piece> }

// A layer's lines, and the same again as they're painted. It's too slow to make for each move of
// the pointer.
pub type PaintedLayer { lines: List<Line>, painted: List<PaintedLine> }

pub fn PaintedLayer.of(take lines: List<Line>) -> PaintedLayer {
  ordered = in_painting_order(lines)
  joined = joined_pieces(ordered)
  painted = List.filled_by(ordered.size, rank => PaintedLine {
    drawn: ordered[rank],
    pieces: joined[rank].filter(piece => piece.start != piece.end),
  })

  PaintedLayer { lines, painted }
}

// Where there's no paint to go by, the lines are taken as they're drawn.
pub fn PaintedLayer.spot_in_view(self, point: Vector) -> Spot? {
  @spot_in_margin(point) else @painted_spot(point) else nearest_spot(@lines, point)
}

// Nothing shows in the margin, but a line that's there can still be colored from there.
fn PaintedLayer.spot_in_margin(self, point: Vector) -> Spot? {
  if not is_in_margin(point) { return none }
  spot = try nearest_spot(@lines, point)
  if is_in_margin(spot.place.point) { spot } else { none }
}

// The nearest pixel that sees a line says which line it is. That pixel is only near the point, so
// the place and the bank are then judged from the point itself.
fn PaintedLayer.painted_spot(self, point: Vector) -> Spot? {
  seen = try nearest_sighting(@painted, point + hair)
  found = @painted[seen.rank]
  piece = piece_abreast(point, found.pieces, seen.at)
  Spot {
    line: @lines.find(found.drawn) else panic("each painted line is one of the layer's"),
    place: drawn_place(point, piece, Curve.of(found.drawn)),
    side: bank_in_view(point + hair, piece, seen, @painted),
  }
}

// A pixel's sight of the piece `at` of the painted line `rank`. That pixel is `distance` away.
data Sighting { distance: F64, sight: Sight, rank: Size, at: Size, bank: Side }

// What's seen by the nearest pixel that sees any line. No line is between that pixel and the
// point's own, since a nearer pixel would see it, so the paint that it's given reaches the point.
fn nearest_sighting(painted: [PaintedLine], point: Vector) -> Sighting? {
  own_pixel = Vector { x: point.x.floor(), y: point.y.floor() }
  var best: Sighting? = none
  for rank, it in painted {
    for at, piece in it.pieces {
      if best is some(rival) and distance_from(piece, point) > rival.distance + grain { continue }
      for link in links_crossed(piece, finished_grid) {
        distance = own_pixel.distance_to(Vector { x: F64(link.from.column), y: F64(link.from.row) })
        sight = Sight.of(piece, link, finished_grid)
        if best is some(rival) and (rival.distance, rival.sight) <= (distance, sight) { continue }
        best = Sighting {
          distance,
          sight,
          rank,
          at,
          bank: piece.origin.bank(side_seen(piece, link)),
        }
      }
    }
  }

  best
}

// The nearest pixel may be some way along a slanting line from the place that's really nearest.
fn piece_abreast(point: Vector, pieces: [Piece], from: Size) -> Piece {
  var at = Int(from)
  for step in [-1, 1] {
    while pieces.get(at + step) is some(next)
        and distance_from(next, point) < distance_from(pieces[at], point)
        and not links_crossed(next, finished_grid).is_empty() {
      at += step
    }
  }

  pieces[at]
}

// This is the curve's nearest place, unless the piece comes from somewhere else on it.
fn drawn_place(point: Vector, piece: Piece, curve: Curve) -> Place {
  share = point.share_along(position_of(piece.start), position_of(piece.end))
  (own, nearest) = (curve.place_in_piece(piece.origin.index + 1, share), curve.place_nearest(point))
  is_same = own.point.distance_to(nearest.point) <= grain and own.heading.dot(nearest.heading) > 0.0
  if is_same { nearest } else { own }
}

// Beyond a loose end both banks show, and the nearest pixel may be beside either. So this is the
// bank that faces the point. If some other bank faces it from the same place, as at a corner or a
// shared side, only the pixel can tell which shows.
fn bank_in_view(point: Vector, piece: Piece, seen: Sighting, painted: [PaintedLine]) -> Side {
  (place, bank) = (nearest_on(piece, point), bank_facing(point, piece))
  for rank, it in painted {
    for other in it.pieces {
      if distance_from(other, place) > grain { continue }
      if rank != seen.rank or bank_facing(point, other) != bank { return seen.bank }
    }
  }

  bank
}

fn bank_facing(point: Vector, piece: Piece) -> Side {
  (start, end) = (position_of(piece.start), position_of(piece.end))
  piece.origin.bank(side_from(start, end - start, point))
}

fn nearest_on(piece: Piece, point: Vector) -> Vector {
  (start, end) = (position_of(piece.start), position_of(piece.end))
  start + (end - start) * point.share_along(start, end)
}

fn distance_from(piece: Piece, point: Vector) -> F64 { point.distance_to(nearest_on(piece, point)) }

fn is_in_margin(point: Vector) -> Bool {
  not (0.0 < point.x < F64(page_width) and 0.0 < point.y < F64(page_height))
}
