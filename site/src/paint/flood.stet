// Numbers the areas of a sheet, by flooding each in turn.
import ./sheet { Sheet }

// Whether two cells are neighbors, with no wall between them.
pub spec fn is_open_between(sheet: Sheet, a: Size, b: Size) -> Bool {
  leads_to(sheet, a, b) or leads_to(sheet, b, a)
}

spec fn leads_to(sheet: Sheet, from: Size, to: Size) -> Bool {
  if from >= sheet.cells.size or to >= sheet.cells.size { return false }
  (to == from + 1 and sheet.cells[from].right != :hard)
    or (to == from + sheet.columns and sheet.cells[from].below != :hard)
}

// Whether hard lines and the page's edges go all the way round the cells that `inside` marks.
pub spec fn is_sealed(sheet: Sheet, inside: [Bool]) -> Bool {
  inside.size == sheet.cells.size and every a in 0..inside.size {
    every b in 0..inside.size {
      if is_open_between(sheet, a, b) { inside[a] == inside[b] }
    }
  }
}

const unnumbered = -1

// Gives each cell the number of its area.
pub fn area_numbers(sheet: Sheet) -> List<Int> {
  claim result.size == sheet.cells.size
  claim every number in result { number >= 0 }

  // An area goes on until it meets a hard line, and never goes past one.
  claim ends_only_at_walls(sheet, result)
  claim every inside: List<Bool> {
    if is_sealed(sheet, inside) { stays_within(inside, result) }
  }

  var numbers = List.filled(sheet.cells.size, unnumbered), count = 0
  for seed in 0..sheet.cells.size {
    if numbers[seed] != unnumbered { continue }
    flood(sheet, edit numbers, seed, count)
    count += 1
  }

  numbers
}

pub spec fn ends_only_at_walls(sheet: Sheet, numbers: [Int]) -> Bool {
  every a in 0..numbers.size {
    every b in 0..numbers.size {
      if is_open_between(sheet, a, b) { numbers[a] == numbers[b] }
    }
  }
}

pub spec fn stays_within(inside: [Bool], numbers: [Int]) -> Bool {
  inside.size == numbers.size and every a in 0..numbers.size {
    every b in 0..numbers.size {
      if numbers[a] == numbers[b] and numbers[a] >= 0 { inside[a] == inside[b] }
    }
  }
}

// Gives a number that's not yet in use to `seed`, and to every cell that paint can reach from it.
fn flood(sheet: Sheet, edit numbers: List<Int>, seed: Size, number: Int) {
  proved require numbers.size == sheet.cells.size and seed < numbers.size
  proved require numbers[seed] == unnumbered and number >= 0
  proved require every other in numbers { other < number }
  proved require ends_only_at_walls(sheet, numbers)
  claim has_grown_from(sheet, old numbers, numbers, seed, number)
  claim ends_only_at_walls(sheet, numbers)

  var frontier: List<Size> = [seed]
  numbers[seed] = number
  loop {
    decreases 2 * numbers.count(it => it == unnumbered) + frontier.size
    invariant has_grown_from(sheet, old numbers, numbers, seed, number)
    invariant every waiting in frontier { waiting < numbers.size and numbers[waiting] == number }
    invariant every a in 0..numbers.size {
      every b in 0..numbers.size {
        if is_open_between(sheet, a, b) and numbers[a] == number {
          numbers[b] == number or frontier.has(a)
        }
      }
    }

    cell = frontier.pop() else break
    for neighbor in neighbors(sheet, cell) {
      if numbers[neighbor] != unnumbered { continue }
      numbers[neighbor] = number
      frontier.push(neighbor)
    }
  }
}

// Only cells that had no number have been given this one, and no hard line parts them from `seed`.
spec fn has_grown_from(sheet: Sheet, before: [Int], after: [Int], seed: Size, number: Int) -> Bool {
  before.size == after.size == sheet.cells.size
    and seed < after.size
    and after[seed] == number
    and every cell in 0..after.size {
      after[cell] == before[cell] or (before[cell] == unnumbered and after[cell] == number)
    }
    and every inside: List<Bool> {
      if is_sealed(sheet, inside) {
        every cell in 0..after.size {
          if after[cell] == number { inside[cell] == inside[seed] }
        }
      }
    }
}

// The cell itself stands in for a neighbor that's behind a wall.
inline fn neighbors(sheet: Sheet, cell: Size) -> [Size; 4] {
  require cell < sheet.cells.size

  columns = sheet.columns
  [
    if cell >= columns and sheet.is_open_below(cell - columns) { cell - columns } else { cell },
    if sheet.is_open_below(cell) { cell + columns } else { cell },
    if cell >= 1 and sheet.is_open_right(cell - 1) { cell - 1 } else { cell },
    if sheet.is_open_right(cell) { cell + 1 } else { cell },
  ]
}
