// A closed fence has an inside and an outside, and every link from one to the other is blocked.
import ../../drawing/line { page_height, page_width }
import ../geometry { crosses, is_blocked, is_in_grid, is_on_left, neighbor, turn }
import ../grid { Grid, Link, Point, fine_per_unit }
import ../pieces { Piece }

// Lines that cross meet partway along their pieces. So each rail of a fence is a stretch of the way
// from `start` to `end`, measured in fractions that are as fine as the fence needs.
pub spec data Rail { start: Point, end: Point, from: Int, to: Int }
pub spec data Fence { rails: List<Rail>, whole: Int }

// A point whose coordinates are multiplied by a fence's `whole`.
pub spec data Post { x: Int, y: Int }

pub spec fn Rail.post(self, part: Int, whole: Int) -> Post {
  Post {
    x: @start.x * whole + (@end.x - @start.x) * part,
    y: @start.y * whole + (@end.y - @start.y) * part,
  }
}

spec fn scaled(point: Point, whole: Int) -> Post { Post { x: point.x * whole, y: point.y * whole } }

pub spec fn Fence.along(pieces: [Piece]) -> Fence {
  Fence {
    rails: pieces.map(piece => Rail { start: piece.start, end: piece.end, from: 0, to: 1 }),
    whole: 1,
  }
}

// Each rail begins where the last one stopped, all the way round.
pub spec fn Fence.is_made_of(self, pieces: [Piece]) -> Bool {
  @whole > 0
    and @rails.size > 0
    and every rail in @rails {
      0 <= rail.from <= @whole and 0 <= rail.to <= @whole and is_tight(rail, pieces)
    }
    and every at in 1..@rails.size { meets(@rails[at - 1], @rails[at], @whole) }
    and meets(@rails[@rails.size - 1], @rails[0], @whole)
}

pub spec fn meets(rail: Rail, next: Rail, whole: Int) -> Bool {
  rail.post(rail.to, whole) == next.post(next.from, whole)
}

// A rail runs along a piece of some hard line, or else stays off the page.
pub spec fn is_tight(rail: Rail, pieces: [Piece]) -> Bool {
  is_off_page(rail.start, rail.end) or any piece in pieces {
    piece.softness == 0 and piece.start == rail.start and piece.end == rail.end
  }
}

// The page's own edges count as off it.
spec fn is_off_page(a: Point, b: Point) -> Bool {
  max(a.x, b.x) <= 0
    or min(a.x, b.x) >= page_width * fine_per_unit
    or max(a.y, b.y) <= 0
    or min(a.y, b.y) >= page_height * fine_per_unit
}

// A point is inside a fence if an odd number of its rails pass to the west of it.
pub spec fn Fence.encloses(self, point: Point) -> Bool { is_odd_west(@rails, @whole, point) }

spec fn is_odd_west(rails: [Rail], whole: Int, point: Point) -> Bool {
  last = rails.last() else return false
  is_odd_west(rails[..rails.size - 1], whole, point)
    != passes_west_of(last.post(last.from, whole), last.post(last.to, whole), scaled(point, whole))
}

spec fn passes_west_of(a: Post, b: Post, point: Post) -> Bool {
  (a.y <= point.y) != (b.y <= point.y) and has_on_left(a, b, point) == (a.y < b.y)
}

// These are geometry's `turn`, `is_on_left` and `crosses`, for posts.
spec fn bend(a: Post, b: Post, point: Post) -> Int {
  (b.x - a.x) * (point.y - a.y) - (b.y - a.y) * (point.x - a.x)
}

spec fn has_on_left(a: Post, b: Post, point: Post) -> Bool {
  if bend(a, b, point) != 0 { return bend(a, b, point) < 0 }
  if a.y != b.y { a.y < b.y } else { b.x < a.x }
}

spec fn cuts(a: Post, b: Post, here: Post, there: Post) -> Bool {
  has_on_left(a, b, here) != has_on_left(a, b, there)
    and if here.y == there.y {
      (a.y <= here.y) != (b.y <= here.y)
    } else {
      (a.x <= here.x) != (b.x <= here.x)
    }
}

pub proof fn open_link_stays_on_one_side(fence: Fence, pieces: [Piece], link: Link, grid: Grid) {
  require fence.is_made_of(pieces), is_in_grid(link, grid), not is_blocked(link, pieces, grid)

  claim fence.encloses(grid.center(link.from)) == fence.encloses(grid.center(neighbor(link)))

  (here, there, whole) = (grid.center(link.from), grid.center(neighbor(link)), fence.whole)
  prove every rail in fence.rails { misses(rail, whole, here, there) } by {
    if is_off_page(rail.start, rail.end) { off_page_rail_misses(rail.start, rail.end, link, grid) }
    stretch_misses(rail, whole, here, there)
  }

  only_the_ends_count(fence.rails, whole, here, there)
}

spec fn misses(rail: Rail, whole: Int, here: Point, there: Point) -> Bool {
  not cuts(
    rail.post(rail.from, whole),
    rail.post(rail.to, whole),
    scaled(here, whole),
    scaled(there, whole),
  )
}

proof fn off_page_rail_misses(a: Point, b: Point, link: Link, grid: Grid) {
  require is_off_page(a, b), is_in_grid(link, grid)

  claim not crosses(a, b, link, grid)

  (here, there) = (grid.center(link.from), grid.center(neighbor(link)))
  prove 0 < here.x < page_width * fine_per_unit and 0 < here.y < page_height * fine_per_unit
  prove 0 < there.x < page_width * fine_per_unit and 0 < there.y < page_height * fine_per_unit
  side_is_plain(scaled(a, 1), scaled(b, 1), scaled(here, 1))
  side_is_plain(scaled(a, 1), scaled(b, 1), scaled(there, 1))
}

// If a whole piece misses a link, then so does any stretch of it.
proof fn stretch_misses(rail: Rail, whole: Int, here: Point, there: Point) {
  require whole > 0, 0 <= rail.from <= whole, 0 <= rail.to <= whole
  require is_on_left(rail.start, rail.end, here) == is_on_left(rail.start, rail.end, there)
    or if here.y == there.y {
      (rail.start.y <= here.y) == (rail.end.y <= here.y)
    } else {
      (rail.start.x <= here.x) == (rail.end.x <= here.x)
    }

  claim misses(rail, whole, here, there)

  if rail.from != rail.to {
    stretch_has_same_sides(rail, whole, here)
    stretch_has_same_sides(rail, whole, there)
    stays_between(rail.start.x, rail.end.x, rail.from, whole, here.x)

    // So does the stretch's other end.
    stays_between(rail.start.x, rail.end.x, rail.to, whole, here.x)

    // The same goes for y.
    stays_between(rail.start.y, rail.end.y, rail.from, whole, here.y)

    // So both of the stretch's ends are within the piece, in x and in y.
    stays_between(rail.start.y, rail.end.y, rail.to, whole, here.y)
  }
}

proof fn stays_between(start: Int, end: Int, part: Int, whole: Int, mark: Int) {
  require whole > 0, 0 <= part <= whole

  claim if (start <= mark) == (end <= mark) {
    (start * whole + (end - start) * part <= mark * whole) == (start <= mark)
  }
}

proof fn stretch_has_same_sides(rail: Rail, whole: Int, point: Point) {
  require whole > 0, rail.from != rail.to

  claim rail.start == rail.end
    or has_on_left(rail.post(rail.from, whole), rail.post(rail.to, whole), scaled(point, whole))
      == (is_on_left(rail.start, rail.end, point) == (rail.from < rail.to))

  (a, b, length) = (rail.post(rail.from, whole), rail.post(rail.to, whole), rail.to - rail.from)
  prove bend(a, b, scaled(point, whole)) == length * (whole * turn(rail.start, rail.end, point))
}

// Rails that miss a link pass west of both its ends or of neither, except where they start or stop
// in the strip that's west of the link.
proof fn only_the_ends_count(rails: [Rail], whole: Int, here: Point, there: Point) {
  require rails.size > 0, here.y == there.y or here.x == there.x
  require every rail in rails { misses(rail, whole, here, there) }
  require every at in 1..rails.size { meets(rails[at - 1], rails[at], whole) }

  claim (is_odd_west(rails, whole, here) != is_odd_west(rails, whole, there))
    == (is_in_strip(rails[0].post(rails[0].from, whole), scaled(here, whole), scaled(there, whole))
      != is_in_strip(
        rails[rails.size - 1].post(rails[rails.size - 1].to, whole),
        scaled(here, whole),
        scaled(there, whole),
      ))

  last = rails[rails.size - 1]
  if rails.size > 1 {
    only_the_ends_count(rails[..rails.size - 1], whole, here, there)
  }

  one_rail(
    last.post(last.from, whole),
    last.post(last.to, whole),
    scaled(here, whole),
    scaled(there, whole),
  )
}

spec fn is_in_strip(post: Post, here: Post, there: Post) -> Bool {
  post.x <= here.x and (post.y <= here.y) != (post.y <= there.y)
}

proof fn one_rail(a: Post, b: Post, here: Post, there: Post) {
  require here.y == there.y or here.x == there.x, not cuts(a, b, here, there)

  claim (passes_west_of(a, b, here) != passes_west_of(a, b, there))
    == (is_in_strip(a, here, there) != is_in_strip(b, here, there))

  // Wherever the rail isn't level with both ends of the link, their sides follow from its box.
  side_is_plain(a, b, here)

  // The same goes for the link's other end.
  side_is_plain(a, b, there)
}

// A point's side is plain to see if it's beside the box that a and b span, or above or below it.
proof fn side_is_plain(a: Post, b: Post, point: Post) {
  claim if (a.y <= point.y) != (b.y <= point.y) and (a.x <= point.x) == (b.x <= point.x) {
    has_on_left(a, b, point) == ((a.y < b.y) == (a.x <= point.x))
  }

  claim if (a.x <= point.x) != (b.x <= point.x) and (a.y <= point.y) == (b.y <= point.y) {
    has_on_left(a, b, point) == ((a.x < b.x) != (a.y <= point.y))
  }
}

// The definitions mean what they say. Here two pieces cross near the page's corner, and overshoot.
pub proof fn a_corner_can_be_fenced_off(level: Piece, upright: Piece, point: Point) {
  require level.softness == 0,
    level.start == Point { x: 0, y: 1000 },
    level.end == Point { x: 3000, y: 1000 }
  require upright.softness == 0,
    upright.start == Point { x: 1000, y: 0 },
    upright.end == Point { x: 1000, y: 3000 }

  spec corner = Point { x: 0, y: 0 }
  spec fence = Fence {
    rails: [
      Rail { start: level.start, end: level.end, from: 0, to: 1 },
      Rail { start: upright.start, end: upright.end, from: 1, to: 0 },
      Rail { start: upright.start, end: corner, from: 0, to: 3 },
      Rail { start: corner, end: level.start, from: 0, to: 3 },
    ],
    whole: 3,
  }

  claim fence.is_made_of([level, upright])
  claim fence.encloses(point) == (0 <= point.x < 1000 and 0 <= point.y < 1000)
}
