// What each cell sees along its links. Of several lines that cross one, it sees only the nearest.
import ./color { Color }
import ./crossings { links_crossed }
import ./grid { Direction, Grid, Link, Square }
import ./pieces { Piece }
import ./pigment { Paint }

// Distances within a cell are measured in these parts of its side.
pub const cell_parts = 128

// Depths and leans are multiplied by this, which is enough to tell any two different ones apart.
pub const precision = 1 << 30

// A bank that faces a cell.
pub data Shore { softness: u8, paint: Paint, distance: u8 }
pub Shore is Ordered

// Sights sort in the order that paint would meet them. Lines can also lie exactly on each other.
// The color on their far side, `beyond`, comes last so that it never decides which shore is seen.
pub data Sight {
  depth: Int,  // From the cell's center, in fine units.
  lean: Int,   // How much deeper the line gets, a hair to one side.
  shore: Shore,
  beyond: Color,
}

pub Sight is Ordered

// A hard line blocks a link even if a soft one is nearer.
pub data Outlook { nearest: Sight, is_blocked: Bool }

// There's no outlook along a link that no line crosses.
pub data Surroundings {
  up: Outlook? = none,
  left: Outlook? = none,
  right: Outlook? = none,
  down: Outlook? = none,
}

fn Surroundings.add(edit self, direction: Direction, sight: Sight) {
  match direction {
    :up => @up = with_sight(@up, sight)
    :left => @left = with_sight(@left, sight)
    :right => @right = with_sight(@right, sight)
    :down => @down = with_sight(@down, sight)
  }
}

// This leaves out the cells that see nothing, which is most of them.
pub fn survey(pieces: [Piece], grid: Grid) -> Map<Square, Surroundings> {
  var seen = Map<Square, Surroundings>()
  for piece in pieces {
    for link in links_crossed(piece, grid) {
      seen.get_or_insert(link.from, Surroundings {})
        .add(link.direction, Sight.of(piece, link, grid))
    }
  }

  seen
}

fn with_sight(outlook: Outlook?, sight: Sight) -> Outlook {
  is_hard = sight.shore.softness == 0
  before = outlook else return Outlook { nearest: sight, is_blocked: is_hard }
  Outlook {
    nearest: if sight < before.nearest { sight } else { before.nearest },
    is_blocked: before.is_blocked or is_hard,
  }
}

pub fn Sight.of(piece: Piece, link: Link, grid: Grid) -> Sight {
  center = grid.center(link.from)
  (dx, dy) = (piece.end.x - piece.start.x, piece.end.y - piece.start.y)
  (along, across) = if link.is_level() { (dx, dy) } else { (dy, dx) }
  is_with_link = (across > 0) == link.is_forward()
  shows_right_bank = is_with_link == link.is_level()

  // This is how far away the piece is, multiplied by `run`.
  reach = (dx * (center.y - piece.start.y) - dy * (center.x - piece.start.x)).abs()
  run = across.abs()

  // The two ends of a link round opposite ways, so that their distances add up to its length.
  (parts, whole) = (reach * cell_parts, run * grid.cell_size)
  distance = if link.is_forward() { parts / whole } else { parts.ceil_div(whole) }
  Sight {
    depth: Int(i128(reach) * precision / run),
    lean: (if is_with_link { along } else { -along }) * precision / run,
    shore: Shore {
      softness: u8(piece.softness),
      paint: if shows_right_bank { piece.right } else { piece.left },
      distance: u8(distance),
    },
    beyond: (if shows_right_bank { piece.left } else { piece.right }).color(),
  }
}
