// An area's pixels follow from its own cells.
import ../areas { area_fits, is_area }
import ../color { Color }
import ../film { Speck }
import ../patch { has_no_color, is_bordered_by_colors, is_bordered_only_by }
import ../picture { cut_out, film_on, paints_alone }
import ../pigment { Paint, clear_paint, unmixed_paint_keeps_its_color }
import ../sheet { Sheet }
import ../tint { Tint, clear }

// A pixel that a hard line runs through also depends on the color of that line's far side.
pub proof fn same_cells_same_pixels(a: Sheet, b: Sheet, area: List<Size>) {
  require a.columns == b.columns, a.cell_size == b.cell_size
  require is_area(a, area), is_area(b, area)
  require every cell in area { a.cells[cell] == b.cells[cell] }
  require film_on(a) returns _, film_on(b) returns _

  claim every cell in area {
    film_on(a).at(cell) == film_on(b).at(cell)
      or (a.cells[cell].is_on_edge() and a.beyond[cell] != b.beyond[cell])
  }

  // Each area is painted from its own cut-out, and these two are the same.
  prove cut_out(a, area) == cut_out(b, area)
}

pub proof fn one_shore_fills_exactly(sheet: Sheet, area: List<Size>, color: Color) {
  require is_area(sheet, area), any cell in area { sheet.cells[cell].shore is not none }
  require every cell in area {
    if sheet.cells[cell].shore is some(shore) { shore.paint == Paint.of(color) }
  }

  require film_on(sheet) returns _

  claim every cell in area {
    sheet.cells[cell].is_on_edge() or film_on(sheet).at(cell) == Speck.plain(Tint { color })
  }

  area_fits(sheet, area)
  prove is_bordered_only_by(cut_out(sheet, area).cells, Paint.of(color))
  unmixed_paint_keeps_its_color(color)
}

pub proof fn colored_shores_cover(sheet: Sheet, area: List<Size>) {
  require is_area(sheet, area), any cell in area { sheet.cells[cell].shore is not none }
  require every cell in area {
    if sheet.cells[cell].shore is some(shore) { shore.paint.clearness == 0 }
  }

  require film_on(sheet) returns _

  claim every cell in area {
    speck = film_on(sheet).at(cell)
    speck.own.clearness == 0 and (sheet.cells[cell].is_on_edge() or speck.far_part == 0)
  }

  area_fits(sheet, area)
  prove is_bordered_by_colors(cut_out(sheet, area).cells)
}

pub proof fn clear_shores_leave_bare(sheet: Sheet, area: List<Size>) {
  require is_area(sheet, area), film_on(sheet) returns _
  require every cell in area {
    if sheet.cells[cell].shore is some(shore) { shore.paint == clear_paint }
  }

  claim every cell in area {
    sheet.cells[cell].is_on_edge() or film_on(sheet).at(cell) == Speck.plain(clear)
  }

  area_fits(sheet, area)

  // A patch like that is filled with Clear, and never reaches the solver.
  prove has_no_color(cut_out(sheet, area).cells)
}
