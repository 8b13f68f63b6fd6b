// A patch is one area, cut out of its sheet. It's painted with no knowledge of the rest, which is
// why no color can leak into it.
import ./areas { is_ascending }
import ./diffusion { Wash, settle }
import ./grid { CellSize, fine_per_unit, longest_row, most_cells }
import ./mesh { Bond, Mesh }
import ./outlook { cell_parts }
import ./pigment { Paint, clear_paint }
import ./sheet { Cell, Wall }

// `indexes` are the cells' numbers on a sheet of this many columns, in order.
pub data Patch { columns: Size, cell_size: CellSize, indexes: List<Size>, cells: List<Cell> }

// The cells are in order, and are few enough for a mesh to number.
pub spec fn Patch.is_whole(self) -> Bool {
  @cells.size == @indexes.size <= most_cells
    and is_ascending(@indexes)
    and 0 < @columns <= longest_row
    and every index in @indexes { index < @columns * longest_row }
}

// How far a blur reaches, in page units, for each step of softness.
const blur_per_softness = 0.6

// Gives the paint of each of the patch's cells.
pub fn Patch.paints(self) -> List<Paint> {
  proved require @is_whole()
  claim never panics except [rounded, "deep recursion"]
  claim result.size == @cells.size
  claim every paint: Paint {
    if is_bordered_only_by(@cells, paint) {
      result.size == @cells.size and result.all(it => it == paint)
    }
  }

  claim if has_no_color(@cells) { result.all(it => it == clear_paint) }

  // With no Clear on its banks, nothing thins an area's paint.
  claim if is_bordered_by_colors(@cells) { result.all(it => it.clearness == 0) }

  // Only a layer with no line on the page has no bank at all.
  first = @cells.first_where(cell => cell.shore is not none)?.shore?.paint else clear_paint
  if @cells.all(cell => if cell.shore is some(shore) { shore.paint == first } else { true }) {
    return List.filled(@cells.size, first)
  }

  has_clear = @cells.any(cell => (cell.shore?.paint.clearness else 0) != 0)
  @washes(has_clear).map(wash => paint_in(wash, has_clear))
}

pub spec fn is_bordered_only_by(cells: [Cell], paint: Paint) -> Bool {
  any cell in cells { cell.shore is not none } and every cell in cells {
    if cell.shore is some(shore) { shore.paint == paint }
  }
}

pub spec fn has_no_color(cells: [Cell]) -> Bool {
  every cell in cells {
    if cell.shore is some(shore) { shore.paint == clear_paint }
  }
}

pub spec fn is_bordered_by_colors(cells: [Cell]) -> Bool {
  any cell in cells { cell.shore is not none } and every cell in cells {
    if cell.shore is some(shore) { shore.paint.clearness == 0 }
  }
}

// A wash has room for one amount beside red, green and blue. So it takes two spreadings only if an
// area has both a soft line and some Clear.
type Fourth = clearness | softness

fn Patch.washes(self, has_clear: Bool) -> List<Wash> {
  proved require @is_whole()

  if @cells.all(cell => (cell.shore?.softness else 0) == 0) { return @spread(:clearness) }
  var sharp = @spread(:softness)
  softnesses = sharp.map(wash => wash.amounts[3])
  if has_clear { sharp = @spread(:clearness) }
  @softened(sharp, softnesses)
}

// Spreads the banks' paint as if every line were hard.
fn Patch.spread(self, fourth: Fourth) -> List<Wash> {
  proved require @is_whole()

  mesh = @mesh(wall => wall == :open, index => F32(@cells[index].pull) / F32(cell_parts))
  settle(mesh, @cells.map(cell => wash_of(cell, fourth)))
}

// Blurs the paint across soft lines, but never across hard ones. Softness has spread from the banks
// along with their paint, and the less of it a cell has, the harder it holds on to its sharp color.
fn Patch.softened(self, take sharp: List<Wash>, softnesses: [F32]) -> List<Wash> {
  proved require @is_whole() and sharp.size == softnesses.size == @cells.size

  cells_per_softness = F32(blur_per_softness * F64(fine_per_unit) / F64(@cell_size))
  mesh = @mesh(
    wall => wall != :hard,
    index => {
      blur = softnesses[index] * cells_per_softness
      1.0 / (blur * blur + 0.001)
    },
  )

  settle(mesh, sharp)
}

fn wash_of(cell: Cell, fourth: Fourth) -> Wash {
  shore = cell.shore else return Wash {}
  paint = shore.paint
  last = if fourth == :clearness { F32(paint.clearness) } else { F32(shore.softness) }
  Wash { amounts: [F32(paint.red), F32(paint.green), F32(paint.blue), last] }
}

fn paint_in(wash: Wash, has_clear: Bool) -> Paint {
  [red, green, blue, last] = wash.amounts
  Paint {
    red: rounded(red),
    green: rounded(green),
    blue: rounded(blue),
    clearness: if has_clear { rounded(last) } else { 0 },
  }
}

pub fn rounded(amount: F32) -> i32 {
  i32((amount + 0.5).floor().to_int() else panic("paint is finite"))
}

// Bonds each cell to the neighbors that it can pass paint to.
inline fn Patch.mesh(self, lets_through: fn(Wall) -> Bool, pull_of: fn(Int) -> F32) -> Mesh {
  proved require @is_whole()
  claim result.is_whole() and result.nodes.size == @cells.size

  var mesh = Mesh {}
  mesh.nodes.reserve(@cells.size)
  mesh.bonds.reserve(4 * @cells.size)

  // The cells are in order, so those above and below are found by two cursors that only advance.
  var above = 0, below = 0
  for at, index in @indexes {
    invariant mesh.is_between_nodes() and mesh.nodes.size == at and mesh.bonds.size <= 4 * at
    invariant every bond in mesh.bonds { bond.to < @cells.size }
    invariant 0 <= above <= at and 0 <= below and (below == 0 or below < @indexes.size)

    while @indexes[above] + @columns < index { above += 1 }
    while below + 1 < @indexes.size and @indexes[below] < index + @columns { below += 1 }
    if @indexes[above] + @columns == index and lets_through(@cells[above].below) {
      mesh.bonds.push(bond_to(above))
    }

    if @indexes[below] == index + @columns and lets_through(@cells[at].below) {
      mesh.bonds.push(bond_to(below))
    }

    if at + 1 < @indexes.size and lets_through(@cells[at].right) {
      mesh.bonds.push(bond_to(at + 1))
    }

    if at > 0 and lets_through(@cells[at - 1].right) { mesh.bonds.push(bond_to(at - 1)) }
    mesh.finish_node(u16(index % @columns), u16(index / @columns), pull_of(at))
  }

  mesh
}

fn bond_to(node: Int) -> Bond { Bond { to: u32(node), weight: 1.0 } }
