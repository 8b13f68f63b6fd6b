// Turns each layer's lines into a film, and the films into a picture. The rules that this keeps are
// proved in rules.stet.
import ../drawing/line { Line }
import ./areas { area_fits, areas_never_overlap, areas_of, is_area, are_cells_of }
import ./color { Color, rgb }
import ./film { Film, Speck }
import ./grid { Grid, most_cells }
import ./outlook { cell_parts }
import ./patch { Patch, rounded }
import ./pigment { Paint }
import ./sheet { Sheet }

pub const paper = rgb(0xf7f3ea)

// There are four bytes for each pixel, as a canvas takes them.
pub data Picture { width: Size, height: Size, bytes: List<u8> }

export fn film_of(lines: List<Line>, grid: Grid) -> Film {
  // Painting always ends. The only panic that isn't ruled out is for a solver that runs away.
  claim terminates
  claim never panics except [rounded, "deep recursion"]
  claim result.size() == grid.cell_count()

  film_on(Sheet.of(lines, grid))
}

// Lays films on the paper, from back to front.
export fn picture_from(films: List<Film>, grid: Grid) -> Picture {
  require films.all(film => film.size() == grid.cell_count())
  claim terminates
  claim never panics

  // A canvas gets just the bytes that it needs, and nothing behind it shows through.
  claim result.width == grid.columns() and result.height == grid.rows()
  claim result.bytes.size == 4 * result.width * result.height and is_opaque(result.bytes)
  claim every cell in 0..grid.cell_count() { shows(result.bytes, cell, seen_through(films, cell)) }

  var colors = List.filled(grid.cell_count(), paper)
  for depth, film in films {
    invariant every cell, color in colors { color == seen_through(films[..depth], cell) }

    lay(film, edit colors)
  }

  bytes = bytes_of(colors)
  Picture { width: grid.columns(), height: grid.rows(), bytes }
}

fn lay(film: Film, edit colors: [Color]) {
  proved require film.size() == colors.size
  claim every cell, color in colors { color == film.at(cell).over((old colors)[cell]) }

  for cell in 0..colors.size { colors[cell] = film.at(cell).over(colors[cell]) }
}

fn bytes_of(colors: [Color]) -> List<u8> {
  proved require colors.size <= most_cells
  claim result.size == 4 * colors.size and is_opaque(result)
  claim every cell, color in colors { shows(result, cell, color) }

  var bytes = List.filled(4 * colors.size, u8(255))
  for cell, color in colors {
    bytes[4 * cell] = color.red
    bytes[4 * cell + 1] = color.green
    bytes[4 * cell + 2] = color.blue
  }

  bytes
}

// The front film goes over all that the others show together.
pub spec fn seen_through(films: [Film], cell: Size) -> Color {
  front = films.last() else return paper
  behind = seen_through(films[..films.size - 1], cell)
  if cell < front.size() { front.at(cell).over(behind) } else { behind }
}

pub fn pixel(bytes: [u8], index: Size) -> Color {
  require 4 * index + 4 <= bytes.size

  Color { red: bytes[4 * index], green: bytes[4 * index + 1], blue: bytes[4 * index + 2] }
}

spec fn is_opaque(bytes: [u8]) -> Bool {
  every index in 0..bytes.size / 4 { bytes[4 * index + 3] == 255 }
}

spec fn shows(bytes: [u8], index: Size, color: Color) -> Bool {
  4 * index + 4 <= bytes.size and pixel(bytes, index) == color
}

pub fn film_on(sheet: Sheet) -> Film {
  claim result.size() == sheet.cells.size

  // Every area shows just what it would if it were cut out and painted alone.
  claim every area: List<Size> {
    if is_area(sheet, area) {
      paints_alone(sheet, area) is some(alone) and every at, cell in area {
        at < alone.size and result.at(cell) == speck_of(sheet, cell, alone[at])
      }
    }
  }

  paints = paints_of(sheet)
  Film.filled_by(paints.size, index => speck_of(sheet, index, paints[index]))
}

// Paints each area by itself, and gives the paint of every cell.
fn paints_of(sheet: Sheet) -> List<Paint> {
  claim result.size == sheet.cells.size
  claim every area: List<Size> {
    if is_area(sheet, area) { is_painted_alone(sheet, area, result) }
  }

  var paints = List.filled(sheet.cells.size, Paint { red: 0, green: 0, blue: 0 })
  areas = areas_of(sheet)
  for number, area in areas {
    invariant every other: List<Size> {
      if is_area(sheet, other) and any done in 0..number { areas[done].has(other[0]) } {
        is_painted_alone(sheet, other, paints)
      }
    }

    prove every other: List<Size> {
      if is_area(sheet, other) {
        every cell in other {
          if area.has(cell) { other == area }
        }
      }
    } by {
      prove every cell in other {
        if area.has(cell) { other == area }
      } by {
        areas_never_overlap(sheet, other, area, cell)
      }
    }

    paint_area(sheet, area, edit paints)
  }

  paints
}

fn paint_area(sheet: Sheet, area: [Size], edit paints: List<Paint>) {
  proved require paints.size == sheet.cells.size
  proved require are_cells_of(sheet, area)

  claim paints.size == sheet.cells.size and is_painted_alone(sheet, area, paints)
  claim every cell in 0..paints.size { area.has(cell) or paints[cell] == (old paints)[cell] }

  painted = cut_out(sheet, area).paints()
  for at, cell in area { paints[cell] = painted[at] }
}

spec fn is_painted_alone(sheet: Sheet, area: [Size], paints: [Paint]) -> Bool {
  are_cells_of(sheet, area)
    and paints_alone(sheet, area) is some(painted)
    and every at, cell in area { cell < paints.size and painted.get(at) == paints[cell] }
}

// To a proof, this is none if the call doesn't return.
pub fn paints_alone(sheet: Sheet, area: [Size]) -> List<Paint>? {
  proved require are_cells_of(sheet, area)

  cut_out(sheet, area).paints()
}

pub fn cut_out(sheet: Sheet, area: [Size]) -> Patch {
  proved require are_cells_of(sheet, area)
  claim result.is_whole()
  claim result.columns == sheet.columns and result.cell_size == sheet.cell_size
  claim result.indexes == area and result.cells.size == area.size
  claim every at, cell in area { sheet.cells.get(cell) == result.cells[at] }

  proof area_fits(sheet, area)
  Patch {
    columns: sheet.columns,
    cell_size: sheet.cell_size,
    indexes: area.list(),
    cells: area.map(index => sheet.cells[index]),
  }
}

// A pixel that a hard line runs through is partly on each side of it, and shows some of both.
// Without that, edges would be jagged.
pub fn speck_of(sheet: Sheet, index: Size, paint: Paint) -> Speck {
  require index < sheet.cells.size
  claim result.own == paint.tint()
  claim result == Speck.plain(paint.tint()) or result.far == sheet.beyond[index]

  cell = sheet.cells[index]
  if cell.is_on_edge() and cell.shore is some(shore) {
    far_part = u8(cell_parts / 2 - shore.distance)
    return Speck { own: paint.tint(), far: sheet.beyond[index], far_part }
  }

  Speck.plain(paint.tint())
}
