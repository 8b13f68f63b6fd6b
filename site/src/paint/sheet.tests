import ../testing/colors { blue, red, white, yellow }
import ../testing/figures { through }
import ./color { Color }
import ./crossings { links_crossed }

// The cells are 50 units wide, so their centers are at 25, 75 and so on, and a row has 24 of them.
const coarse = Grid { cell_size: 50_000 }

fn Sheet.at(self, column: Int, row: Int) -> Cell { @cells[row * @columns + column] }

fn Cell.color(self) -> Color? { @shore.map(shore => shore.paint.color()) }

test "a line that runs to the right has its left bank above it" {
  sheet = Sheet.of([through([(0, 85), (1200, 85)], left: red, right: blue)], coarse)
  expect sheet.at(3, 1).below == :hard and sheet.at(3, 1).right == :open
  expect sheet.at(3, 1).color() == red and sheet.at(3, 2).color() == blue
  expect sheet.at(3, 1).pull > 3 * sheet.at(3, 2).pull
  expect sheet.at(3, 0) == Cell {}
}

test "a line that runs down has its left bank toward the right of the page" {
  sheet = Sheet.of([through([(100, 0), (100, 800)], left: red, right: blue)], coarse)
  expect sheet.at(1, 5).right == :hard
  expect sheet.at(1, 5).color() == blue and sheet.at(2, 5).color() == red
}

test "each of two lines between the same cells hides the other" {
  hard = through([(0, 90), (1200, 90)], left: red, right: white)
  soft = Line { ..through([(0, 91), (1200, 91)], left: yellow, right: blue), softness: 50 }
  sheet = Sheet.of([soft, hard], coarse)
  expect sheet.at(3, 1).color() == red and sheet.at(3, 2).color() == blue
  expect sheet.at(3, 1).below == :hard
  expect Sheet.of([soft], coarse).at(3, 1).below == :soft
}

// With corners on this lattice, lines keep running exactly through centers and along links.
type Step = Int where 0 <= it <= 12

test "a closed line leaves no gap, even where it runs through centers" (
  corners: [(Step, Step); 5],
) {
  outline = Line { ..through(corners.map(((x, y)) => (25 * x + 50, 25 * y + 50))), is_loop: true }
  links = all_pieces([outline]).flat_map(piece => links_crossed(piece, coarse))
  crossed = links.filter(link => link.is_forward()).map(link => {
    near = link.from.row * 24 + link.from.column
    (near, near + (if link.is_level() { 1 } else { 24 }))
  })

  // A line that comes into a square of four links has to leave it again.
  for at in 0..24 * 15 {
    square = [(at, at + 1), (at, at + 24), (at + 1, at + 25), (at + 24, at + 25)]
    expect crossed.count(link => square.has(link)) % 2 == 0
  }
}
