// An area's pixels follow from its own cells.
import ../areas { area_fits, is_area }
import ../color { Color }
import ../film { Speck }
import ../patch { is_bordered_only_by }
import ../picture { cut_out, film_on, paints_alone }
import ../pigment { Paint, unmixed_paint_keeps_its_color }
import ../sheet { Sheet }
import ../tint { Tint }

// A pixel that a hard line runs through also depends on the color of that line's far side.
pub proof fn same_cells_same_pixels(a: Sheet, b: Sheet, area: List<Size>) {
  require a.columns == b.columns, a.cell_size == b.cell_size
  require is_area(a, area), is_area(b, area)
  require every cell in area { a.cells[cell] == b.cells[cell] }
  require film_on(a) returns _, film_on(b) returns _

  claim every cell in area {
    film_on(a).at(cell) == film_on(b).at(cell)
      or (a.cells[cell].is_on_edge() and a.beyond[cell] != b.beyond[cell])
  }

  // Each area is painted from its own cut-out, and these two are the same.
  prove cut_out(a, area) == cut_out(b, area)
}

pub proof fn one_shore_fills_exactly(sheet: Sheet, area: List<Size>, color: Color) {
  require is_area(sheet, area), any cell in area { sheet.cells[cell].shore is not none }
  require every cell in area {
    if sheet.cells[cell].shore is some(shore) { shore.paint == Paint.of(color) }
  }

  require film_on(sheet) returns _

  claim every cell in area {
    sheet.cells[cell].is_on_edge() or film_on(sheet).at(cell) == Speck.plain(Tint { color })
  }

  area_fits(sheet, area)
  prove is_bordered_only_by(cut_out(sheet, area).cells, Paint.of(color))
  unmixed_paint_keeps_its_color(color)
}
