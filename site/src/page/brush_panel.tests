import test_tabs { BrowserTab, css }
import ../drawing/bank { Bank, Stop }
import ../drawing/drawing { Drawing }
import ../drawing/line { Line }
import ../paint/color { Color }
import ../paint/picture { paper }
import ../testing/colors { blue, red, white, yellow }
import ../testing/figures { box, cleared, layered, plain, square_of_strokes, through }
import ../testing/visitor {
  blank_page, color_at, drag, draw_horizon, page_with, saved_drawing, selected_horizon, surface,
}

with test_tabs

fn yellow_brush() -> BrowserTab {
  tab = blank_page()
  draw_horizon(tab)
  tab.click("Recolor")
  tab.click("Pure yellow")
  tab
}

test "a click beside a line colors that side there, and leaves the other side alone" {
  tab = yellow_brush()
  tab.point_at(surface(), 300.0, 480.0)
  expect (tab.attribute(css(".next-dab circle"), "cy")?.to_float() else 0.0) > 410.0
  drag(tab, [(300, 480)])
  expect color_at(tab, 300, 402).red > 240 and color_at(tab, 1195, 402).red < 30
  expect color_at(tab, 300, 398) == red
  tab.click("Undo")
  expect color_at(tab, 300, 402) == blue
}

test "a second click at the same spot replaces the color, and a drag slides it" {
  tab = yellow_brush()
  drag(tab, [(300, 480)])
  tab.click("White")
  drag(tab, [(304, 450), (900, 450)])
  tab.click("Adjust")
  expect tab.count(css(".stop")) == 4 and tab.is_visible("#ffffff on the right at 75%")
}

test "a click beyond a sharp tip colors the outside of the shape" {
  tab = blank_page()
  drag(tab, [(400, 500), (600, 200), (800, 500), (400, 500)])
  tab.click("Recolor")
  tab.click("Pure yellow")
  tab.click("The whole side")
  drag(tab, [(each(535, 665), 150)])
  expect color_at(tab, 100, 100) == yellow and color_at(tab, 600, 400) == blue
}

fn recoloring(drawing: Drawing, color: Str) -> BrowserTab {
  tab = page_with(drawing)
  for target in ["Recolor", color] { tab.click(target) }
  tab
}

fn in_either_order(lines: [Line]) -> Drawing { Drawing.of(each(lines.list(), lines.reversed())) }

fn is_reddish(color: Color) -> Bool { color.red > 150 and color.green < 100 and color.blue < 100 }

test "a click beside a house on a horizon colors the house or the ground, whichever it's in" {
  set_time_limit(3m)
  house = box(400, 300, 800, 500, yellow, outside: blue)
  tab = recoloring(
    in_either_order([through([(0, 500), (1200, 500)], blue, white), house]),
    "Pure red",
  )
  drag(tab, [(600, 490)])
  expect is_reddish(color_at(tab, 600, 490)) and color_at(tab, 380, 490) == blue
  tab.click("Undo")
  drag(tab, [(600, 510)])
  expect is_reddish(color_at(tab, 600, 510))
  expect color_at(tab, 600, 490) == yellow and color_at(tab, 380, 490) == blue
}

test "a click beside a side that two shapes share colors the one that it's in" {
  set_time_limit(3m)
  shapes = [
    box(300, 300, 600, 500, yellow, outside: white),
    box(600, 300, 900, 500, red, outside: white),
  ]

  tab = recoloring(in_either_order(shapes), "Pure blue")
  tab.click("The whole side")
  for (x, first, second) in [(610, yellow, blue), (590, blue, red)] {
    drag(tab, [(x, 400)])
    expect color_at(tab, 450, 400) == first and color_at(tab, 750, 400) == second
    expect color_at(tab, 100, 100) == white
    tab.click("Undo")
  }
}

test "a click just outside a corner that strokes run past colors the outside" {
  set_time_limit(3m)
  tab = recoloring(layered([plain(blue), square_of_strokes(8)]), "Pure red")
  drag(tab, [(830, 204)])
  expect is_reddish(color_at(tab, 810, 210)) and color_at(tab, 700, 210) == yellow
}

test "a click beyond a tip where two strokes meet colors the outside" {
  set_time_limit(3m)
  sides = [[(500, 600), (600, 200)], [(600, 200), (700, 600)], [(700, 600), (500, 600)]]
  strokes = sides.map(ends => cleared(through(ends, right: yellow)))
  tab = recoloring(layered([plain(blue), strokes]), "Pure red")
  drag(tab, [(615, 190)])
  expect color_at(tab, 615, 190) != blue and color_at(tab, 600, 300) == yellow
}

test "a click by a sharp change replaces the color that it's in, or the newer if it's right there" {
  sharp = Bank { stops: [red, blue].map(color => Stop { along: 5000, color }) }
  tab = recoloring(
    Drawing.of([Line { ..through([(0, 400), (1200, 400)]), left: sharp }]),
    "Pure yellow",
  )
  (x, colors) = each((610, [red, yellow]), (600, [red, yellow]), (590, [yellow, blue]))
  drag(tab, [(x, 390)])
  expect saved_drawing(tab).layers[0].lines[0].left.stops.map(stop => stop.color) == colors
}

test "a line in the margin is colored from the margin, and not from the page" {
  set_time_limit(3m)
  outside = through([(-20, 200), (-20, 600)], blue, blue)
  inside = through([(600, 0), (600, 800)], white, white)
  (x, recolored, shown) = each(
    (-10, [Line { ..outside, left: Bank.of(red) }, inside], white),
    (30, [outside, Line { ..inside, right: Bank.of(red) }], red),
  )

  tab = recoloring(Drawing.of([outside, inside]), "Pure red")
  tab.click("The whole side")
  drag(tab, [(x, 400)])
  expect saved_drawing(tab) == Drawing.of(recolored) and color_at(tab, 300, 400) == shown
}

test "the brush can cover a whole side" {
  tab = yellow_brush()
  tab.click("The whole side")
  drag(tab, [(300, 100)])
  expect color_at(tab, 1100, 300) == yellow and color_at(tab, 1100, 500) == blue
}

test "the brush does nothing on a blank page" {
  tab = blank_page()
  tab.click("Recolor")
  drag(tab, [(300, 100), (400, 100)])
  expect color_at(tab, 300, 100) == paper
}

test "taking a color from the painting gives it to the selected line, and moves nothing" {
  tab = selected_horizon()
  _ = color_at(tab, 0, 0)
  tab.click("Take a color from the painting")
  expect tab.is_visible("Click the painting to take its color there.")
  drag(tab, [(-15, 700)])
  expect tab.value("Any color") == red.hex()
  drag(tab, [(600, 700), (600, 750)])
  expect tab.value("Any color") == blue.hex() and color_at(tab, 600, 100) == blue
  expect not tab.is_visible("Click the painting to take its color there.")
}
