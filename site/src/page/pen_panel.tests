import test_tabs { css, wait }
import ../paint/color { rgb }
import ../paint/picture { paper }
import ../visitor {
  begin_drag, blank_page, blue, color_at, color_now_at, drag, draw_horizon, red, surface,
}

with test_tabs

test "a stroke has the left color on its left and the right color on its right" {
  tab = blank_page()
  expect color_at(tab, 600, 100) == paper
  draw_horizon(tab)
  expect color_at(tab, 20, 390) == red and color_at(tab, 1180, 410) == blue

  tab.click("Undo")
  drag(tab, [(1210, 400), (-10, 400)])
  expect color_at(tab, 600, 100) == blue and color_at(tab, 600, 700) == red
}

test "a stroke that nearly returns to its start closes, and holds its color exactly" {
  tab = blank_page()
  tab.click("Swap colors")
  begin_drag(tab, [(300, 200), (700, 200), (700, 600), (300, 600)])
  expect tab.count(css(".closer.ready")) == 0
  tab.point_at(surface(), 300.0, 215.0)
  expect tab.count(css(".closer.ready")) == 1
  tab.pointer_up()
  expect color_at(tab, 310, 210) == red and color_at(tab, 290, 208) == blue
}

test "a thin shape's inner color stays inside it" {
  tab = blank_page()
  drag(tab, [(300, 400), (400, 396), (500, 400), (400, 404), (300, 400)])
  expect color_at(tab, 400, 100) == red and color_at(tab, 400, 700) == red
}

test "a stroke along the top of the page gives it the color on its lower side" {
  tab = blank_page()
  drag(tab, [(5, 4), (1195, 4)])
  expect color_at(tab, 600, 400) == blue
}

test "the painting follows a stroke as a draft, and is finished once it stops" {
  tab = blank_page()
  begin_drag(tab, [(-10, 400), (1210, 400)])
  wait(50ms)
  expect color_now_at(tab, 600, 100) == red and tab.attribute(css("#painting"), "width") == "375"
  tab.pointer_up()
  expect color_at(tab, 600, 100) == red and tab.attribute(css("#painting"), "width") == "1200"
}

test "a click draws nothing" {
  tab = blank_page()
  drag(tab, [(300, 300), (301, 301)])
  expect color_at(tab, 300, 300) == paper
  tab.click("Undo")
  expect tab.is_disabled("Undo")
}

test "a soft pen blends its two colors across the line" {
  tab = blank_page()
  tab.type("Softness", "50")
  draw_horizon(tab)
  blend = color_at(tab, 600, 400)
  expect blue.red + 40 < blend.red < red.red - 40
}

test "the pen takes any color, and can be made lighter or darker" {
  tab = blank_page()
  tab.type("Any color", "#406080")
  draw_horizon(tab)
  expect color_at(tab, 600, 700) == rgb(0x406080)
  tab.click("Lighter")
  expect tab.value("Any color") == "#5a7a93"
  tab.type("Any color", "#ffffff")
  tab.click("Darker")
  expect tab.value("Any color") == "#c5c5c9"
}

test "a second finger doesn't disturb a stroke, and a canceled touch leaves nothing behind" {
  tab = blank_page()
  tab.finger_down(surface(), -10.0, 400.0)
  tab.finger_down(surface(), 600.0, 100.0, finger: 2)
  tab.finger_move(surface(), 800.0, 200.0, finger: 2)
  tab.finger_up(finger: 2)
  tab.finger_move(surface(), 1210.0, 400.0)
  expect color_at(tab, 700, 160) == red and color_at(tab, 700, 410) == blue
  tab.cancel_touch()
  expect color_at(tab, 700, 160) == paper
}
