// Where hard lines lie exactly on each other, each loop counts as lying a hair inside where it's
// drawn, and a smaller loop a hair further in than a larger one.
import ./grid { Point, farthest, fine_per_unit }

// This is twice the area of all that a line can reach, in fine units.
const largest_area = 8 * farthest * farthest

// How many hairs to the right of where it's drawn a line counts as lying. All of them together are
// far less than any real distance.
pub const most_hairs = largest_area + 1
pub type Inset = Int where -most_hairs <= it <= most_hairs

// A loop's path ends where it began. One that crosses itself has no one inner bank, so it stays
// where it's drawn.
pub fn inset_of(path: [Point]) -> Inset {
  area = doubled_area(path)
  if area == 0 or area.abs() > largest_area { return 0 }
  is_clockwise = area > 0
  mirrored = path.map(point => Point { x: point.y, y: point.x })
  if not goes_round_once(path, is_clockwise) { return 0 }
  if not goes_round_once(mirrored, not is_clockwise) { return 0 }
  hairs = most_hairs - Int(area.abs())
  if is_clockwise { hairs } else { -hairs }
}

// This is negative for a path that goes counterclockwise.
fn doubled_area(path: [Point]) -> i128 {
  var area: i128 = 0
  for at in 1..path.size {
    area += path[at - 1].x * path[at].y - path[at].x * path[at - 1].y
  }

  area
}

// Where someone who walks east along a row meets a loop. If it doubles back there, they leave
// before they enter, as they would if it lay a hair further in.
data Gate { row: Int, place: Int, is_entry: Bool }
Gate is Ordered

// A place is in these parts of half a fine unit.
const precision = 10_000

// Whether each row goes into the loop and out of it by turns. The rows are a page unit apart, and
// lie half a fine unit below the middle of each, so that none goes through a point of the path.
fn goes_round_once(path: [Point], is_clockwise: Bool) -> Bool {
  var gates = List<Gate>()
  for at in 1..path.size {
    is_rising = path[at].y < path[at - 1].y
    (top, bottom) = if is_rising { (path[at], path[at - 1]) } else { (path[at - 1], path[at]) }
    for row in first_row_from(top.y)..first_row_from(bottom.y) {
      doubled_drop = (2 * row + 1) * fine_per_unit + 1 - 2 * top.y
      sideways = (doubled_drop * (bottom.x - top.x) * precision).floor_div(bottom.y - top.y)
      place = 2 * top.x * precision + sideways
      gates.push(Gate { row, place, is_entry: is_rising == is_clockwise })
    }
  }

  gates.sort()
  for at, gate in gates {
    if gate.is_entry != (at % 2 == 0) { return false }
  }

  true
}

fn first_row_from(y: Int) -> Int { (y - fine_per_unit / 2).ceil_div(fine_per_unit) }
