import json
import test_tabs { BrowserTab, css, open_tab }
import ../drawing/drawing { Drawing }
import ../drawing/figures { through }
import ../visitor {
  begin_drag, blank_page, blue, color_at, drag, draw_horizon, red, surface, yellow,
}

with test_tabs

fn adjusting_horizon() -> BrowserTab {
  tab = blank_page()
  draw_horizon(tab)
  tab.click("Adjust")
  tab
}

test "dragging a line moves it, and one undo puts it back" {
  tab = adjusting_horizon()
  drag(tab, [(300, 402), (300, 500), (300, 602)])
  expect color_at(tab, 900, 595) == red and color_at(tab, 900, 605) == blue
  tab.click("Undo")
  expect color_at(tab, 900, 395) == red and color_at(tab, 900, 405) == blue
  tab.click("Redo")
  expect color_at(tab, 900, 595) == red
}

test "an unsteady click selects a line without moving it, and a click elsewhere lets it go" {
  tab = adjusting_horizon()
  expect tab.count(css(".knot")) == 0
  drag(tab, [(300, 402), (301, 404)])
  expect tab.count(css(".knot")) == 2 and tab.count(css(".pin")) == 2
  drag(tab, [(300, 100)])
  expect tab.count(css(".knot")) == 0
  tab.click("Undo")
  expect tab.count(css(".outline")) == 0
}

test "a double click adds a point, and dragging that bends the line" {
  tab = adjusting_horizon()
  tab.double_click(surface())
  expect tab.count(css(".knot")) == 3
  drag(tab, [(600, 400), (600, 200)])
  expect color_at(tab, 600, 190) == red and color_at(tab, 600, 210) == blue
  expect color_at(tab, 5, 370) == red
}

test "a color slides along its own bank" {
  tab = adjusting_horizon()
  drag(tab, [(300, 400)])
  drag(tab, [(600, 427), (900, 300)])
  pin = css(".pin.current circle")
  expect (tab.attribute(pin, "cx")?.to_float() else 0.0).is_near(900.0, 2.0)
  expect (tab.attribute(pin, "cy")?.to_float() else 0.0) > 410.0
  expect tab.attribute(pin, "fill") == "rgb(20 53 184)"
}

test "a drag that the browser cancels puts the line back" {
  tab = adjusting_horizon()
  tab.finger_down(surface(), 300.0, 400.0)
  tab.finger_move(surface(), 300.0, 600.0)
  expect color_at(tab, 900, 500) == red
  tab.cancel_touch()
  expect color_at(tab, 900, 500) == blue
}

// The selected line runs from (0, 400) to (1200, 400), with blue above it and yellow below.
fn selected_ground() -> BrowserTab {
  tab = open_tab("/")
  tab.resize(1280, 800)
  ground = through([(0, 400), (1200, 400)], left: blue, right: yellow)
  tab.store(:unsent, "painting", json.encode(Drawing.of([ground])))
  tab.press("n")
  tab
}

fn saved_knots(tab: BrowserTab) -> List<(Int, Int)> {
  saved = Drawing.from_file(tab.stored(:unsent, "painting") else "") else panic("it's saved")
  saved.layers[0].lines[0].knots.map(knot => (Int(knot.x), Int(knot.y)))
}

test "a horizon that's lowered by an unsteady hand keeps the sky out of the ground" {
  set_time_limit(120s)
  tab = selected_ground()
  begin_drag(tab, [(300, 400), (310, 430), (300 + each(30, -30), 460)])
  for x in [2, 600, 1197] {
    expect color_at(tab, x, 456) == blue and color_at(tab, x, 464) == yellow
  }

  tab.pointer_up()
  expect saved_knots(tab) == [(0, 460), (1200, 460)]
  tab.click("Undo")
  expect saved_knots(tab) == [(0, 400), (1200, 400)] and tab.is_disabled("Undo")
}

test "a long drag or an arrow key takes a horizon off the edge" {
  tab = selected_ground()
  drag(tab, [(300, 400), (330, 460), (400, 460)])
  expect saved_knots(tab) == [(100, 460), (1300, 460)]
  for key in ["ctrl+z", "right"] { tab.press(key) }
  expect saved_knots(tab) == [(1, 400), (1201, 400)]
}

test "an end that's dragged near the edge snaps to it" {
  set_time_limit(120s)
  tab = selected_ground()
  (dragged_to, landing) = each((6, 0), (100, 100))
  begin_drag(tab, [(0, 400), (dragged_to, 300)])
  expect (color_at(tab, 2, 310) == yellow) == (landing == 0)
  tab.pointer_up()
  expect saved_knots(tab) == [(landing, 300), (1200, 400)]
  tab.click("Undo")
  expect saved_knots(tab) == [(0, 400), (1200, 400)] and tab.is_disabled("Undo")
}
