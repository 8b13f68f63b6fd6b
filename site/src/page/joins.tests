// Joins, as someone who's painting sees them.
import test_tabs { BrowserTab, css }
import ../drawing/drawing { Drawing }
import ../drawing/line { Knot, Line }
import ../testing/colors { blue, red, yellow }
import ../testing/figures {
  box, circle, cleared, east_from, layered, plain, square_of_strokes, through, west_half,
}
import ../testing/visitor { begin_drag, choose_pen, color_at, drag, page_with, saved_png }

with test_tabs

test "a house of five strokes holds its paint once it's drawn, and wherever its layer is moved" {
  set_time_limit(3m)
  tab = page_with(layered([plain(blue)]))
  for target in ["Add a layer", "Right color", "Pure yellow"] { tab.click(target) }
  corners = [(750, 480), (750, 280), (880, 150), (1010, 280), (1010, 480)]
  for at, (x, y) in corners {
    expect color_at(tab, 880, 350) != yellow
    drag(tab, [(x + 5, y), corners[(at + 1) % 5]])
  }

  expect color_at(tab, 880, 350) == yellow
  expect color_at(tab, 880, 120) == blue and color_at(tab, 100, 700) == blue
  tab.click("Move")
  drag(tab, [(900, 700), (500, 700)])
  expect color_at(tab, 480, 350) == yellow and color_at(tab, 880, 350) == blue
}

fn is_sealed(tab: BrowserTab) -> Bool {
  color_at(tab, 600, 395) == blue and color_at(tab, 600, 405) == red
}

test "an end that's nudged within reach joins, the file keeps its points, and Undo parts them" {
  set_time_limit(3m)
  tab = page_with(Drawing.of([west_half, east_from(607)]))
  expect not is_sealed(tab)
  for key in ["n", "n", ".", "left"] { tab.press(key) }
  expect is_sealed(tab)
  for target in ["Save", "The lines, to open again later"] { tab.click(target) }
  expect Drawing.from_file(tab.downloads()[0].body.utf8_lossy())
    == Drawing.of([west_half, east_from(606)])
  tab.click("Undo")
  expect not is_sealed(tab)
}

test "a join shows while an end is being dragged, and opens as it's pulled away" {
  set_time_limit(3m)
  tab = page_with(Drawing.of([west_half, east_from(700)]))
  for key in ["n", "n"] { tab.press(key) }
  begin_drag(tab, [(700, 400), (604, 400)])
  expect is_sealed(tab)
  tab.pointer_up()
  begin_drag(tab, [(604, 400), (640, 400)])
  expect not is_sealed(tab)
}

test "a line joins when it's sent to the other's layer, and not after it's sent away" {
  set_time_limit(3m)
  apart = layered([[west_half], [east_from(606)]])
  tab = page_with(apart)
  expect not is_sealed(tab)
  send_a_line(tab)
  expect is_sealed(tab)
  tab.click("Layer 1")
  send_a_line(tab)
  expect not is_sealed(tab)
}

fn send_a_line(tab: BrowserTab) {
  tab.press("n")
  tab.press_in("Send to another layer", "enter")
  tab.press("enter")
}

test "a square in a painting that's already there is joined" {
  set_time_limit(3m)
  tab = page_with(layered([plain(blue), square_of_strokes(each(-4, 8))]))
  expect color_at(tab, 380, 180) == blue and color_at(tab, 100, 700) == blue
  expect color_at(tab, 414, 214) == yellow
}

fn png_of(lines: List<Line>) -> List<u8> {
  tab = page_with(layered([plain(blue), lines]))
  png = saved_png(tab).body
  tab.close()
  png
}

test "the PNG of joined strokes is that of one unbroken line" {
  set_time_limit(3m)
  expect png_of([west_half, east_from(606)]) == png_of([east_from(0)])
  expect png_of(square_of_strokes(-4)) == png_of([box(400, 200, 800, 600, yellow)])
}

test "the sky stays out of the ground, whatever rests on the overlap of a horizon's strokes" {
  set_time_limit(3m)
  resting = each(
    through([(600, 200), (600, 400)], blue, blue),
    circle(606, 350, 50, inside: yellow, outside: blue),
    Line { ..through([(500, 400), (700, 400)], blue, red), softness: 10 },
  )

  tab = page_with(Drawing.of([resting]))
  choose_pen(tab, "Pure red", "Pure blue")
  drag(tab, [(606, 400), (-10, 400)])
  drag(tab, [(1210, 400), (594, 400)])
  expect color_at(tab, 600, 405) == red and color_at(tab, 600, 450) == red
}

test "a heart of two lines that cross at its dip is yellow all through" {
  set_time_limit(3m)
  halves = [
    [(597, 324), (657, 242), (758, 282), (728, 420), (597, 594)],
    [(597, 601), (472, 420), (442, 282), (543, 242), (602, 318)],
  ].map(points => Line {
    ..cleared(through(points, right: yellow)),
    knots: points.map(((x, y)) => Knot { x, y }),
  })

  tab = page_with(layered([plain(blue), halves]))
  expect color_at(tab, 600, 340) == yellow and color_at(tab, 600, 450) == yellow
  expect color_at(tab, 100, 700) == blue
}

test "a square whose last stroke ends in a flick doesn't glow" {
  set_time_limit(3m)
  tab = page_with(layered([plain(blue), square_of_strokes(-4)[1..].list()]))
  choose_pen(tab, "Clear", "Pure yellow")
  drag(tab, [(400, 200), (800, 200), each((800, 192), (794, 196), (796, 194))])
  expect color_at(tab, 820, 180) == blue and color_at(tab, 780, 220) == yellow
}

test "the help says that ends join" {
  tab = page_with(Drawing.of([]))
  tab.click("How to paint")
  expect tab.has_text(css(".help"), "Two hard lines join where their ends nearly meet")
}
