// What the page tests do and look at. Positions are in page units.
import test_tabs { BrowserTab, becomes_true, role }
import ./drawing/line { page_width }
import ./paint/color { Color }

// The color of the finished painting at a point.
pub fn color_at(tab: BrowserTab, x: F64, y: F64) -> Color {
  canvas = role(:img, "The painting")
  expect becomes_true(2s, () => tab.attribute(canvas, "aria-busy") == "false")
  scale = tab.bounding_box(canvas).width / F64(page_width)
  seen = tab.color_at(canvas, x * scale, y * scale)
  Color { red: u8(seen.r), green: u8(seen.g), blue: u8(seen.b) }
}
