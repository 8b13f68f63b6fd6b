import math { tau }
import test_tabs { css, wait }
import ../paint/color { rgb }
import ../paint/picture { paper }
import ../testing/colors { blue, red, yellow }
import ../testing/figures { horizon, layered, plain }
import ../testing/visitor {
  begin_drag, blank_page, choose_pen, color_at, color_now_at, drag, draw_horizon, page_with,
  saved_drawing, surface,
}

with test_tabs

test "a stroke has the left color on its left and the right color on its right" {
  tab = blank_page()
  expect color_at(tab, 600, 100) == paper
  draw_horizon(tab)
  expect color_at(tab, 20, 390) == red and color_at(tab, 1180, 410) == blue

  tab.click("Undo")
  drag(tab, [(1210, 400), (-10, 400)])
  expect color_at(tab, 600, 100) == blue and color_at(tab, 600, 700) == red
}

test "a stroke that nearly returns to its start closes, and holds its color exactly" {
  tab = blank_page()
  tab.click("Swap colors")
  begin_drag(tab, [(300, 200), (700, 200), (700, 600), (300, 600)])
  expect tab.count(css(".closer.ready")) == 0
  tab.point_at(surface(), 300.0, 215.0)
  expect tab.count(css(".closer.ready")) == 1
  tab.pointer_up()
  expect color_at(tab, 310, 210) == red and color_at(tab, 290, 208) == blue
}

test "a thin shape's inner color stays inside it" {
  tab = blank_page()
  drag(tab, [(300, 400), (400, 396), (500, 400), (400, 404), (300, 400)])
  expect color_at(tab, 400, 100) == red and color_at(tab, 400, 700) == red
}

test "a stroke along the top of the page gives it the color on its lower side" {
  tab = blank_page()
  drag(tab, [(5, 4), (1195, 4)])
  expect color_at(tab, 600, 400) == blue
}

test "the painting follows a stroke as a draft, and is finished once it stops" {
  tab = blank_page()
  begin_drag(tab, [(-10, 400), (1210, 400)])
  wait(50ms)
  expect color_now_at(tab, 600, 100) == red and tab.attribute(css("#painting"), "width") == "375"
  tab.pointer_up()
  expect color_at(tab, 600, 100) == red and tab.attribute(css("#painting"), "width") == "1200"
}

test "a click draws nothing" {
  tab = blank_page()
  drag(tab, [(300, 300), (301, 301)])
  expect color_at(tab, 300, 300) == paper
  tab.click("Undo")
  expect tab.is_disabled("Undo")
}

test "a soft pen blends its two colors across the line" {
  tab = blank_page()
  tab.type("Softness", "50")
  draw_horizon(tab)
  blend = color_at(tab, 600, 400)
  expect blue.red + 40 < blend.red < red.red - 40
}

test "the pen takes any color, and can be made lighter or darker" {
  tab = blank_page()
  tab.type("Any color", "#406080")
  draw_horizon(tab)
  expect color_at(tab, 600, 700) == rgb(0x406080)
  tab.click("Lighter")
  expect tab.value("Any color") == "#5a7a93"
  tab.type("Any color", "#ffffff")
  tab.click("Darker")
  expect tab.value("Any color") == "#c5c5c9"
}

test "a second finger doesn't disturb a stroke, and a canceled touch leaves nothing behind" {
  tab = blank_page()
  tab.finger_down(surface(), -10.0, 400.0)
  tab.finger_down(surface(), 600.0, 100.0, finger: 2)
  tab.finger_move(surface(), 800.0, 200.0, finger: 2)
  tab.finger_up(finger: 2)
  tab.finger_move(surface(), 1210.0, 400.0)
  expect color_at(tab, 700, 160) == red and color_at(tab, 700, 410) == blue
  tab.cancel_touch()
  expect color_at(tab, 700, 160) == paper
}

test "in a new layer, a circle fills with the pen's color whichever way round it's drawn" {
  set_time_limit(120s)
  tab = page_with(layered([[horizon]]))
  for target in ["Pure blue", "Right color", "Pure yellow", "Add a layer"] { tab.click(target) }
  for (x, direction) in [(300.0, 1.0), (800.0, -1.0)] {
    drag(tab, List.filled_by(25, step => {
      angle = direction * tau * F64(step) / 24.0
      ((x + 100.0 * angle.cos()).to_int_clamped(), (500.0 + 100.0 * angle.sin()).to_int_clamped())
    }))
  }

  for x in [300, 800] {
    expect [420, 499, 501, 580].all(y => color_at(tab, x, y) == yellow)
    expect color_at(tab, x, 390) == blue and color_at(tab, x, 610) == red
  }

  expect saved_drawing(tab).layers[0].lines == [horizon]

  // Swapping a circle's colors makes a window.
  for key in ["ctrl+z", "n", "x"] { tab.press(key) }
  expect color_at(tab, 300, 450) == blue and color_at(tab, 900, 100) == yellow
}

test "a triangle that ends a little past its tip has a few points, and doesn't glow" {
  set_time_limit(3m)
  tab = page_with(layered([plain(blue), []]))
  choose_pen(tab, "Clear", "Pure yellow")
  (spread, end) = each((150, (614, 200)), (100, (609, 202)), (100, (610, 200)))
  drag(tab, [(600, 200), (600 + spread, 600), (600 - spread, 600), end])
  triangle = saved_drawing(tab).layers[1].lines[0]
  expect triangle.is_loop and triangle.knots.size <= 12
  expect color_at(tab, 600, 500) == yellow
  expect color_at(tab, 600, 170) == blue and color_at(tab, 300, 100) == blue
}
