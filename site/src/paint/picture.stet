// Turns lines into a picture. The brief's three rules are proved in rules.stet.
import ../drawing/line { Line }
import ./areas { area_numbers, cells_by_area }
import ./color { Color }
import ./grid { Grid }
import ./patch { Patch }
import ./pigment { Paint }
import ./sheet { Cell, Sheet, cell_parts }

// There are four bytes for each pixel, as a canvas takes them.
pub data Picture { width: Size, height: Size, bytes: List<u8> }

export fn picture_of(lines: List<Line>, grid: Grid) -> Picture {
  sheet = Sheet.of(lines, grid)
  paints = paints_of(sheet)
  var bytes = List<u8>()
  bytes.reserve(4 * paints.size)
  for index, cell in sheet.cells {
    color = pixel_color(cell, paints[index])
    bytes.extend([color.red, color.green, color.blue, 255])
  }

  Picture { width: grid.columns(), height: grid.rows(), bytes }
}

pub fn Picture.color_at(self, column: Int, row: Int) -> Color {
  at = 4 * (row * @width + column)
  Color { red: @bytes[at], green: @bytes[at + 1], blue: @bytes[at + 2] }
}

// Paints each area by itself, and gives the paint of every cell.
pub fn paints_of(sheet: Sheet) -> List<Paint> {
  var paints = List.filled(sheet.cells.size, Paint { red: 0, green: 0, blue: 0 })
  for area in cells_by_area(area_numbers(sheet)) {
    for at, paint in cut_out(sheet, area).paints() { paints[area[at]] = paint }
  }

  paints
}

pub fn cut_out(sheet: Sheet, area: [Size]) -> Patch {
  Patch {
    columns: sheet.columns,
    cells_per_unit: sheet.cells_per_unit,
    indexes: area.list(),
    cells: area.map(index => sheet.cells[index]),
  }
}

// A pixel that a hard line runs through is partly on each side of it, and shows some of both.
// Without that, edges would be jagged.
pub fn pixel_color(cell: Cell, paint: Paint) -> Color {
  if cell.is_on_edge() and cell.shore is some(shore) {
    return paint.color().blended(shore.beyond, cell_parts / 2 - shore.distance, cell_parts)
  }

  paint.color()
}
