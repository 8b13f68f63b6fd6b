import ../drawing/bank { Bank, Stop }
import ../drawing/line { Line }
import ../testing/colors { blue, largest_difference, red, white, yellow }
import ../testing/figures { circle, through }
import ./grid { Grid }
import ./sheet { Sheet }

const coarse = Grid { cell_size: 20_000 }

// A patch needn't be connected, so a whole sheet will do for one.
fn whole_page(lines: [Line]) -> Patch {
  sheet = Sheet.of(lines, coarse)
  Patch {
    columns: sheet.columns,
    cell_size: sheet.cell_size,
    indexes: List.filled_by(sheet.cells.size, i => i),
    cells: sheet.cells,
  }
}

// The slow and obvious way: average each cell with its neighbors until nothing moves any more.
fn averaged(patch: Patch) -> List<Wash> {
  var washes = List.filled(patch.cells.size, Wash {})
  for _ in 0..900 {
    for at, cell in patch.cells {
      var weight = F32(cell.pull) / F32(cell_parts), total = wash_of(cell, :clearness) * weight
      for other in [at - patch.columns, at - 1, at + 1, at + patch.columns] {
        if not (0 <= other < washes.size) { continue }
        first = patch.cells[min(at, other)]
        if (if (at - other).abs() == 1 { first.right } else { first.below }) != :open { continue }
        total += washes[other]
        weight += 1.0
      }

      // Overshooting gets there sooner.
      washes[at] += (total / weight - washes[at]) * 1.97
    }
  }

  washes
}

const two_tone = Bank {
  stops: [Stop { along: 0, color: white }, Stop { along: 5000, color: blue }],
}

const scenes: List<List<Line>> = [
  [through([(100, 100), (160, 130)], left: yellow, right: blue)],
  [through([(50, 50), (90, 50)], red, red), through([(1100, 700), (1150, 760)], white, white)],
  [
    Line { ..circle(500, 400, 300), right: two_tone },
    through([(0, 700), (900, 100)], yellow, white),
  ],
  [through([(0, 200), (1100, 220), (100, 300), (1100, 380)]), circle(600, 600, 30, yellow, yellow)],
]

test "paint settles where endless averaging would leave it" {
  patch = whole_page(scenes[each(0..scenes.size)])
  (fast, slow) = (patch.paints(), averaged(patch).map(wash => paint_in(wash, true)))
  worst = List.filled_by(fast.size, at => largest_difference(fast[at], slow[at])).max() else 0
  expect worst <= 2
}

test "an empty layer is Clear all over" {
  expect whole_page([]).paints().all(paint => paint.tint().is_clear())
}
