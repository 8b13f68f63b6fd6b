// What each cell sees along its links. Of several lines that cross one, it sees only the nearest.
import ../drawing/line { Side }
import ./crossings { links_crossed }
import ./geometry {
  crosses, depth, is_blocked, lean, neighbor, paint_facing, run, runs_through, setback, turn,
}
import ./grid { Direction, Grid, Link, Square }
import ./inset { most_hairs }
import ./pieces { Piece }
import ./pigment { Paint }
import ./tint { Tint }

// Distances within a cell are measured in these parts of its side.
pub const cell_parts = 128

// Depths and leans are multiplied by this, which is enough to tell any two different ones apart.
pub const precision = 1 << 30

const behind_any_hard_line = most_hairs + 1

// A bank that faces a cell.
pub data Shore { softness: u8, paint: Paint, distance: u8 }
pub Shore is Ordered

// Sights sort in the order that paint would meet them, and their shores settle any tie. The color
// on their far side, `beyond`, comes last so that it never decides which shore is seen.
pub data Sight {
  depth: Int,    // From the cell's center, in fine units.
  lean: Int,     // How much deeper the line gets, a hair to one side.
  setback: Int,  // How far it is behind any others that it lies exactly on.
  shore: Shore,
  beyond: Tint,
}

pub Sight is Ordered

// A hard line blocks a link even if a soft one is nearer.
pub data Outlook { nearest: Sight, is_blocked: Bool }

// There's no outlook along a link that no line crosses.
pub data Surroundings {
  up: Outlook? = none,
  left: Outlook? = none,
  right: Outlook? = none,
  down: Outlook? = none,
}

fn Surroundings.add(edit self, direction: Direction, sight: Sight) {
  match direction {
    :up => @up = with_sight(@up, sight)
    :left => @left = with_sight(@left, sight)
    :right => @right = with_sight(@right, sight)
    :down => @down = with_sight(@down, sight)
  }
}

// This leaves out the cells that see nothing, which is most of them.
pub fn survey(pieces: [Piece], grid: Grid) -> Map<Square, Surroundings> {
  claim is_survey_of(result, pieces, grid)

  var seen = Map<Square, Surroundings>()
  for done, piece in pieces {
    invariant is_survey_of(seen, pieces[..done], grid)

    links = links_crossed(piece, grid)
    for at, link in links {
      invariant every square, _ in seen { grid.has(square) }
      invariant every other: Link {
        sums_up(
          outlook_along(seen, other),
          pieces[..if links[..at].has(other) { done + 1 } else { done }],
          other,
          grid,
        )
      }

      seen.get_or_insert(link.from, Surroundings {})
        .add(link.direction, Sight.of(piece, link, grid))
    }
  }

  seen
}

pub spec fn is_survey_of(seen: Map<Square, Surroundings>, pieces: [Piece], grid: Grid) -> Bool {
  every square, _ in seen { grid.has(square) }
    and every link: Link { sums_up(outlook_along(seen, link), pieces, link, grid) }
}

pub spec fn outlook_along(seen: Map<Square, Surroundings>, link: Link) -> Outlook? {
  around = try seen.get(link.from)
  match link.direction {
    :up => around.up
    :left => around.left
    :right => around.right
    :down => around.down
  }
}

// Whether an outlook shows the nearest of the pieces that cross its link, and knows of any hard
// one.
pub spec fn sums_up(outlook: Outlook?, pieces: [Piece], link: Link, grid: Grid) -> Bool {
  found = outlook
    else return every piece in pieces { not crosses(piece.start, piece.end, link, grid) }
  any piece in pieces {
    crosses(piece.start, piece.end, link, grid) and Sight.of(piece, link, grid) == found.nearest
  }
    and every piece in pieces {
      if crosses(piece.start, piece.end, link, grid) {
        not (Sight.of(piece, link, grid) < found.nearest)
      }
    }
    and found.is_blocked == is_blocked(link, pieces, grid)
}

fn with_sight(outlook: Outlook?, sight: Sight) -> Outlook {
  is_hard = sight.shore.softness == 0
  before = outlook else return Outlook { nearest: sight, is_blocked: is_hard }
  Outlook {
    nearest: if sight < before.nearest { sight } else { before.nearest },
    is_blocked: before.is_blocked or is_hard,
  }
}

pub fn Sight.of(piece: Piece, link: Link, grid: Grid) -> Sight {
  proved require crosses(piece.start, piece.end, link, grid)
  claim never panics
  claim result.shore.paint == paint_facing(piece, link.from, grid)
  claim result.beyond == paint_facing(piece, neighbor(link), grid).tint()
  claim result.shore.softness == piece.softness
  claim result.depth == depth(piece, link, grid) and result.lean == lean(piece, link)
  claim result.setback
    == if piece.softness == 0 { setback(piece, link.from, grid) } else { behind_any_hard_line }
  claim if result.shore.distance < cell_parts / 2 { runs_through(piece, link, grid) }

  center = grid.center(link.from)
  (dx, dy) = (piece.end.x - piece.start.x, piece.end.y - piece.start.y)
  (along, across) = if link.is_level() { (dx, dy) } else { (dy, dx) }
  is_with_link = (across > 0) == link.is_forward()
  shows_right_bank = side_seen(piece, link) == :right

  proof meets_within_a_cell(piece, link, grid)

  // This is how far away the piece is, multiplied by `span`.
  reach = (dx * (center.y - piece.start.y) - dy * (center.x - piece.start.x)).abs()
  span = across.abs()

  // The two ends of a link round opposite ways, so that their distances add up to its length.
  (parts, whole) = (reach * cell_parts, span * grid.cell_size)
  distance = if link.is_forward() { parts / whole } else { parts.ceil_div(whole) }
  Sight {
    depth: Int(i128(reach) * precision / span),
    lean: (if is_with_link { along } else { -along }) * precision / span,
    setback: if piece.softness > 0 {
      behind_any_hard_line
    } else if shows_right_bank {
      -piece.inset
    } else {
      piece.inset
    },
    shore: Shore {
      softness: u8(piece.softness),
      paint: if shows_right_bank { piece.right } else { piece.left },
      distance: u8(distance),
    },
    beyond: (if shows_right_bank { piece.left } else { piece.right }).tint(),
  }
}

// The side of a piece that's seen along a link that it crosses.
pub fn side_seen(piece: Piece, link: Link) -> Side {
  across = if link.is_level() { piece.end.y - piece.start.y } else { piece.end.x - piece.start.x }
  if ((across > 0) == link.is_forward()) == link.is_level() { :right } else { :left }
}

// The two centers are on opposite sides of the piece, so their distances from it add up to a cell.
proof fn meets_within_a_cell(piece: Piece, link: Link, grid: Grid) {
  require crosses(piece.start, piece.end, link, grid)

  claim run(piece, link) != 0
  claim turn(piece.start, piece.end, grid.center(link.from)).abs()
      + turn(piece.start, piece.end, grid.center(neighbor(link))).abs()
    == run(piece, link).abs() * grid.cell_size
}
