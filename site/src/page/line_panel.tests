import test_tabs { css, role }
import ../drawing/bank { Bank, Stop }
import ../drawing/drawing { Drawing }
import ../paint/color { Color }
import ../paint/picture { paper }
import ../testing/colors { blue, levels_apart, red, yellow }
import ../testing/figures { box, horizon, layered, square, through }
import ../testing/visitor {
  blank_page, color_at, drag, page_with, saved_drawing, saved_knots, saved_png, selected_horizon,
}

with test_tabs

test "the palette recolors the side that was clicked" {
  tab = selected_horizon()
  tab.click("Pure yellow")
  expect color_at(tab, 600, 100) == yellow and color_at(tab, 600, 700) == blue
  tab.click("Swap sides")
  tab.click("Pure red")
  expect color_at(tab, 600, 100) == blue and color_at(tab, 600, 700) == red
}

test "a color can be added partway along, moved and removed" {
  tab = selected_horizon()
  expect tab.is_disabled("Remove this color")
  tab.click("Add a color on the right")
  tab.click("Pure yellow")
  tab.type("Position", "25")
  expect tab.is_visible("#ffd21f on the right at 25%")
    and tab.is_visible("#1435b8 on the right at 100%")
  expect tab.attribute(css("#ribbon-right stop:nth-child(11)"), "stop-color") == "#ffd21fff"

  (at_yellow, between) = (color_at(tab, 295, 402), color_at(tab, 750, 402))
  expect at_yellow.red > 240 and at_yellow.blue < 40
  expect Int(between.green) > Int(max(between.red, between.blue)) + 50
  expect color_at(tab, 295, 398) == red

  tab.click("Remove this color")
  expect color_at(tab, 295, 402) == blue
}

test "a click by a sharp change selects the color on its own side" {
  sharp = Bank { stops: [red, blue].map(color => Stop { along: 5000, color }) }
  tab = page_with(Drawing.of([Line { ..through([(0, 400), (1200, 400)]), left: sharp }]))
  (x, colors) = each((610, [red, yellow]), (590, [yellow, blue]))
  tab.click("Adjust")
  drag(tab, [(x, 396)])
  tab.click("Pure yellow")
  expect saved_drawing(tab).layers[0].lines[0].left.stops.map(stop => stop.color) == colors
}

test "softening a line lets its colors cross, and can be undone" {
  tab = selected_horizon()
  tab.type("Softness", "60")
  expect color_at(tab, 600, 420).red > blue.red + 20
  tab.click("Undo")
  expect color_at(tab, 600, 420) == blue and tab.value("Softness") == "0" and tab.is_visible("Hard")
}

test "a line can be duplicated and deleted" {
  tab = selected_horizon()
  tab.click("Duplicate")
  expect tab.count(css(".outline")) == 2
  tab.click("Delete line")
  expect tab.is_visible("Click any line to move it, soften it or change its colors.")
  expect color_at(tab, 600, 398) == red and color_at(tab, 600, 402) == blue

  drag(tab, [(300, 400)])
  tab.click("Delete line")
  expect tab.is_visible("There are no lines to adjust yet. Draw one first.")
  expect color_at(tab, 600, 398) == paper
}

test "closing a line seals it, and its points can be smoothed or removed" {
  tab = blank_page()
  drag(tab, [(300, 200), (700, 200), (700, 600), (300, 600)])
  expect color_at(tab, 400, 400) != blue
  tab.click("Adjust")
  drag(tab, [(450, 200)])
  tab.click("Close into a loop")
  expect color_at(tab, 400, 400) == blue and color_at(tab, 720, 300) == red

  drag(tab, [(700, 200)])
  tab.click("Smooth point")
  expect color_at(tab, 720, 300) == blue
  tab.click("Remove point")
  expect tab.count(css(".knot")) == 3 and color_at(tab, 680, 220) == red
}

test "opening a loop keeps its points and lets its colors meet, and can be undone and redone" {
  set_time_limit(3m)
  tab = page_with(Drawing.of([box(400, 200, 800, 600, yellow, outside: blue)]))
  tab.press("n")
  tab.click("Open the loop")
  expect saved_knots(tab) == [(400, 200), (800, 200), (800, 600), (400, 600)]
  expect levels_apart(color_at(tab, 400, 400), Color { red: 168, green: 206, blue: 57 }) <= 4
  opened = saved_png(tab).body
  tab.press("ctrl+z")
  expect color_at(tab, 600, 400) == yellow
  tab.press("ctrl+y")
  expect saved_png(tab).body == opened
}

test "a line can be sent to another layer by keyboard, as one step" {
  tab = page_with(layered([[square, horizon], [], []]))
  for key in ["b", "h", "b", "n"] { tab.press(key) }
  expect color_at(tab, 400, 450) != yellow
  tab.press_in("Send to another layer", "enter")
  expect tab.texts(role(:menuitem)) == ["To Layer 3", "To Layer 2, which is hidden"]
  tab.press("enter")
  expect saved_drawing(tab).layers.map(layer => layer.lines) == [[horizon], [], [square]]
  expect color_at(tab, 400, 450) == yellow and tab.count(css(".knot")) == 0
  tab.press("ctrl+z")
  expect saved_drawing(tab).layers.map(layer => layer.lines) == [[square, horizon], [], []]
}
