import ../drawing/line { Line }
import ../testing/figures { circle, through }
import ./grid { Grid }

// Each of these cells is 50 units wide, and there are 24 by 16 of them.
fn area_sizes(lines: [Line]) -> List<Int> {
  areas_of(Sheet.of(lines, Grid { cell_size: 50_000 })).map(cells => cells.size)
}

test "a hard line from edge to edge divides the page" {
  expect area_sizes([]) == [384]
  expect area_sizes([through([(0, 100), (1200, 100)])]) == [48, 336]
  expect area_sizes([through([(100, 0), (100, 800)])]) == [32, 352]
}

test "a line from edge to edge divides the page, even if cells don't fit it evenly" {
  grid = Grid { cell_size: each(7000, 9600, 13_001, 49_000) }
  across = through(each([(0, 100), (1200, 100)], [(100, 0), (100, 800)]))
  expect areas_of(Sheet.of([across], grid)).size == 2
}

test "a line with a gap divides nothing, and nor does a soft one" {
  expect area_sizes([through([(0, 100), (1100, 100)])]) == [384]
  expect area_sizes([Line { ..circle(600, 400, 100), softness: 1 }]) == [384]
}

test "lines that cross enclose an area between them" {
  expect area_sizes([circle(600, 400, 100)]) == [372, 12]
  hash = [
    through([(50, 100), (350, 100)]),
    through([(50, 300), (350, 300)]),
    through([(100, 50), (100, 350)]),
    through([(300, 50), (300, 350)]),
  ]

  expect area_sizes(hash) == [368, 16]
}
