// A film is one layer, painted by itself. It can be laid over anything, so the page keeps each
// layer's, and only paints the one that has changed.
import ./color { Color, rgb }
import ./grid { most_cells }
import ./outlook { cell_parts }
import ./pigment { seen_over }
import ./tint { Clearness, Tint, fully_clear }

// One pixel of a layer. If a hard line runs through it, `far_part` of it is on that line's far
// side.
pub data Speck { own: Tint, far: Tint, far_part: FarPart }
pub type FarPart = u8 where it <= cell_parts / 2

pub fn Speck.plain(tint: Tint) -> Speck { Speck { own: tint, far: tint, far_part: 0 } }

// Each side of a hard line goes over what's behind by itself, and only then do the two share the
// pixel. As one thin paint, the edge of a yellow shape would be green against blue.
pub inline fn Speck.over(self, behind: Color) -> Color {
  // A pixel is at least half its own side's color, and has nothing but the far side's too.
  spec own = seen_over(@own, behind)
  spec far = seen_over(@far, behind)
  claim is_mostly(result.red, own.red, far.red)
    and is_mostly(result.green, own.green, far.green)
    and is_mostly(result.blue, own.blue, far.blue)
  claim if @far_part == 0 { result == own }

  near = seen_over(@own, behind)
  if @far_part == 0 { near } else { near.blended(seen_over(@far, behind), @far_part, cell_parts) }
}

// Whether a level is between two others, and no nearer to the second.
spec fn is_mostly(level: Int, own: Int, other: Int) -> Bool {
  min(own, other) <= level <= max(own, other) and (level - own).abs() <= (level - other).abs()
}

// A film goes to and from the workers, which is only quick for lists of plain numbers. A pixel's
// code is its color, unless a hard line runs through it. Then it's `first_edge` plus the place in
// `edges` of four numbers: its color, the far side's color and clearness, and the far side's part.
pub data Film { codes: List<u32>, clearnesses: List<Clearness>, edges: List<u32> }
  where codes.size == clearnesses.size and codes.all(code => is_readable(code, edges))

const first_edge = 1 << 24

inline fn is_readable(code: u32, edges: [u32]) -> Bool {
  start = Int(code) - first_edge
  start < 0
    or (start + 4 <= edges.size
      and edges[start + 2] <= fully_clear
      and edges[start + 3] <= cell_parts / 2)
}

pub inline fn Film.filled_by(size: Size, speck_at: fn(Size) -> Speck) -> Film {
  require size <= most_cells
  claim result.size() == size and every index in 0..size { result.at(index) == speck_at(index) }

  var codes = List<u32>(), clearnesses = List<Clearness>(), edges = List<u32>()
  codes.reserve(size)
  clearnesses.reserve(size)
  for index in 0..size {
    invariant codes.size == index and clearnesses.size == index and edges.size <= 4 * index
    invariant every done, code in codes {
      is_readable(code, edges) and decoded(code, clearnesses[done], edges) == speck_at(done)
    }

    speck = speck_at(index)
    clearnesses.push(speck.own.clearness)
    if speck == Speck.plain(speck.own) {
      codes.push(speck.own.color.code())
    } else {
      codes.push(u32(first_edge + edges.size))
      edges.extend([speck.own.color.code(), speck.far.color.code()])
      edges.extend([speck.far.clearness, speck.far_part])
    }
  }

  Film { codes, clearnesses, edges }
}

pub fn Film.size(self) -> Size { @codes.size }

pub inline fn Film.at(self, index: Size) -> Speck {
  require index < @size()

  decoded(@codes[index], @clearnesses[index], @edges)
}

inline fn decoded(code: u32, clearness: Clearness, edges: [u32]) -> Speck {
  proved require is_readable(code, edges)

  if code < first_edge { return Speck.plain(Tint { color: rgb(code), clearness }) }
  start = Int(code) - first_edge
  Speck {
    own: Tint { color: rgb(edges[start]), clearness },
    far: Tint { color: rgb(edges[start + 1]), clearness: u16(edges[start + 2]) },
    far_part: u8(edges[start + 3]),
  }
}
