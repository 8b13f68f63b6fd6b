// Divides a sheet into areas. Two cells are in the same area if paint can get from one to the other
// without crossing a hard line.
import ./flood { is_open_between, area_numbers, is_sealed }
import ./sheet { Sheet }

// An area lists its cells in order. Paint has no way out of it, and no wall divides it in two.
pub spec fn is_area(sheet: Sheet, cells: [Size]) -> Bool {
  are_cells_of(sheet, cells)
    and cells.size > 0
    and every cell in cells {
      every other in 0..sheet.cells.size {
        if is_open_between(sheet, cell, other) { cells.has(other) }
      }
    }
    and every inside: List<Bool> {
      if is_sealed(sheet, inside) {
        every cell in cells { inside[cell] == inside[cells[0]] }
      }
    }
}

// Whether they're some of a sheet's cells, in order.
pub spec fn are_cells_of(sheet: Sheet, cells: [Size]) -> Bool {
  is_ascending(cells) and every cell in cells { cell < sheet.cells.size }
}

pub spec fn is_ascending(cells: [Size]) -> Bool {
  every later in 0..cells.size {
    every earlier in 0..later { cells[earlier] < cells[later] }
  }
}

pub fn areas_of(sheet: Sheet) -> List<List<Size>> {
  claim every area in result { area.is_empty() or is_area(sheet, area) }
  claim every cell in 0..sheet.cells.size {
    any area in result { area.has(cell) }
  }

  numbers = area_numbers(sheet)
  areas = cells_by_area(numbers)
  prove every cell in 0..sheet.cells.size { areas[numbers[cell]].has(cell) }
  areas
}

pub proof fn area_fits(sheet: Sheet, area: [Size]) {
  require are_cells_of(sheet, area)

  claim area.size <= sheet.cells.size

  prove every at in 0..area.size { at <= area[at] }
}

// A cell is in only one area.
pub proof fn areas_never_overlap(sheet: Sheet, a: [Size], b: [Size], shared: Size) {
  require is_area(sheet, a), is_area(sheet, b), a.has(shared), b.has(shared)

  claim a == b

  is_no_larger(sheet, a, b, shared)
  is_no_larger(sheet, b, a, shared)
}

proof fn is_no_larger(sheet: Sheet, a: [Size], b: [Size], shared: Size) {
  require is_area(sheet, a), is_area(sheet, b), a.has(shared), b.has(shared)

  claim every cell in a { b.has(cell) }

  in_b = List.filled_by(sheet.cells.size, cell => b.has(cell))
  prove is_sealed(sheet, in_b)
}

// Lists the cells that have each number, in order.
fn cells_by_area(numbers: [Int]) -> List<List<Size>> {
  proved require every number in numbers { number >= 0 }
  claim every number in numbers { number < result.size }
  claim every number, cells in result { lists_in_order(cells, numbers, number) }

  var areas = List.filled((numbers.max() else -1) + 1, List<Size>())
  for cell, number in numbers {
    invariant every other, cells in areas { lists_in_order(cells, numbers[..cell], other) }

    areas[number].push(cell)
  }

  areas
}

spec fn lists_in_order(cells: [Size], numbers: [Int], number: Int) -> Bool {
  is_ascending(cells)
    and every cell in cells { cell < numbers.size and numbers[cell] == number }
    and every cell in 0..numbers.size {
      if numbers[cell] == number { cells.has(cell) }
    }
}
