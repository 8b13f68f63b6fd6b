// What the page tests do and look at. Positions are in page units.
import json
import test_tabs { BrowserTab, TestFile, becomes_true, css, open_tab, role, wait }
import ../drawing/drawing { Drawing }
import ../drawing/line { page_width }
import ../paint/color { Color }

// A page that has this painting, with its front layer current and nothing to undo.
pub fn page_with(drawing: Drawing) -> BrowserTab {
  tab = open_tab("/")
  tab.resize(1280, 800)
  tab.store(:unsent, "painting", json.encode(drawing))
  tab.reload()
  tab
}

pub fn saved_drawing(tab: BrowserTab) -> Drawing {
  Drawing.from_file(tab.stored(:unsent, "painting") else "") else panic("it's saved")
}

// The points of the back layer's first line.
pub fn saved_knots(tab: BrowserTab) -> List<(Int, Int)> {
  saved_drawing(tab).layers[0].lines[0].knots.map(knot => (Int(knot.x), Int(knot.y)))
}

pub fn saved_png(tab: BrowserTab) -> TestFile {
  count = tab.downloads().size
  for target in ["Save", "The picture, as a PNG"] { tab.click(target) }

  // The browser encodes it in real time, which one long wait would skip.
  for _ in 0..1000 {
    if tab.downloads().get(count) is some(png) { return png }
    wait(5ms)
  }

  panic("no picture was saved")
}

pub fn surface() -> Text { css(".stage > svg") }

// A blank page, and a pen that's red on its left and blue on its right.
pub fn blank_page() -> BrowserTab {
  tab = open_tab("/")
  tab.click("New")
  tab.click("Blank page")
  choose_pen(tab, "Pure red", "Pure blue")
  tab
}

pub fn choose_pen(tab: BrowserTab, left: Str, right: Str) {
  for target in ["Left color", left, "Right color", right] { tab.click(target) }
}

// Presses at the first point, and moves through the rest without letting go.
pub fn begin_drag(tab: BrowserTab, points: [(Int, Int)]) {
  for index, (x, y) in points {
    tab.point_at(surface(), F64(x), F64(y))
    if index == 0 { tab.pointer_down() }
  }
}

pub fn drag(tab: BrowserTab, points: [(Int, Int)]) {
  begin_drag(tab, points)
  tab.pointer_up()
}

// A line from edge to edge, with red above it and blue below.
pub fn draw_horizon(tab: BrowserTab, y: Int = 400) { drag(tab, [(-10, y), (600, y), (1210, y)]) }

// Draws that line and selects it, from its red side.
pub fn selected_horizon() -> BrowserTab {
  tab = blank_page()
  draw_horizon(tab)
  tab.click("Adjust")
  drag(tab, [(300, 396)])
  tab
}

// The color of the finished painting at a point.
pub fn color_at(tab: BrowserTab, x: Int, y: Int) -> Color {
  canvas = role(:img, "The painting")
  expect becomes_true(2s, () => tab.attribute(canvas, "aria-busy") == "false")
  color_now_at(tab, x, y)
}

// The color that shows at this moment, which may be a draft's.
pub fn color_now_at(tab: BrowserTab, x: Int, y: Int) -> Color {
  canvas = role(:img, "The painting")
  scale = tab.bounding_box(canvas).width / F64(page_width)
  seen = tab.color_at(canvas, F64(x) * scale, F64(y) * scale)
  Color { red: u8(seen.r), green: u8(seen.g), blue: u8(seen.b) }
}
