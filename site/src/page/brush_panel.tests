import test_tabs { BrowserTab, css }
import ../paint/picture { paper }
import ../visitor {
  blank_page, blue, color_at, drag, draw_horizon, red, selected_horizon, surface, yellow,
}

with test_tabs

fn yellow_brush() -> BrowserTab {
  tab = blank_page()
  draw_horizon(tab)
  tab.click("Recolor")
  tab.click("Pure yellow")
  tab
}

test "a click beside a line colors that side there, and leaves the other side alone" {
  tab = yellow_brush()
  tab.point_at(surface(), 300.0, 480.0)
  expect (tab.attribute(css(".next-dab circle"), "cy")?.to_float() else 0.0) > 410.0
  drag(tab, [(300, 480)])
  expect color_at(tab, 300, 402).red > 240 and color_at(tab, 1195, 402).red < 30
  expect color_at(tab, 300, 398) == red
  tab.click("Undo")
  expect color_at(tab, 300, 402) == blue
}

test "a second click at the same spot replaces the color, and a drag slides it" {
  tab = yellow_brush()
  drag(tab, [(300, 480)])
  tab.click("White")
  drag(tab, [(304, 450), (900, 450)])
  tab.click("Adjust")
  expect tab.count(css(".stop")) == 4 and tab.is_visible("#ffffff on the right at 75%")
}

test "a click beyond a sharp tip colors the outside of the shape" {
  tab = blank_page()
  drag(tab, [(400, 500), (600, 200), (800, 500), (400, 500)])
  tab.click("Recolor")
  tab.click("Pure yellow")
  tab.click("The whole side")
  drag(tab, [(each(535, 665), 150)])
  expect color_at(tab, 100, 100) == yellow and color_at(tab, 600, 400) == blue
}

test "the brush can cover a whole side" {
  tab = yellow_brush()
  tab.click("The whole side")
  drag(tab, [(300, 100)])
  expect color_at(tab, 1100, 300) == yellow and color_at(tab, 1100, 500) == blue
}

test "the brush does nothing on a blank page" {
  tab = blank_page()
  tab.click("Recolor")
  drag(tab, [(300, 100), (400, 100)])
  expect color_at(tab, 300, 100) == paper
}

test "taking a color from the painting gives it to the selected line, and moves nothing" {
  tab = selected_horizon()
  _ = color_at(tab, 0, 0)
  tab.click("Take a color from the painting")
  expect tab.is_visible("Click the painting to take its color there.")
  drag(tab, [(-15, 700)])
  expect tab.value("Any color") == red.hex()
  drag(tab, [(600, 700), (600, 750)])
  expect tab.value("Any color") == blue.hex() and color_at(tab, 600, 100) == blue
  expect not tab.is_visible("Click the painting to take its color there.")
}
