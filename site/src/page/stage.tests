import json
import test_tabs { BrowserTab, css, open_tab }
import ../drawing/drawing { Drawing }
import ../drawing/line { Line }
import ../testing/colors { blue, red, white, yellow }
import ../testing/figures { box, horizon, layered, square, through }
import ../testing/visitor {
  begin_drag, blank_page, color_at, drag, draw_horizon, page_with, saved_drawing, saved_knots,
  surface,
}

with test_tabs

fn adjusting_horizon() -> BrowserTab {
  tab = blank_page()
  draw_horizon(tab)
  tab.click("Adjust")
  tab
}

test "dragging a line moves it, and one undo puts it back" {
  tab = adjusting_horizon()
  drag(tab, [(300, 402), (300, 500), (300, 602)])
  expect color_at(tab, 900, 595) == red and color_at(tab, 900, 605) == blue
  tab.click("Undo")
  expect color_at(tab, 900, 395) == red and color_at(tab, 900, 405) == blue
  tab.click("Redo")
  expect color_at(tab, 900, 595) == red
}

test "an unsteady click selects a line without moving it, and a click elsewhere lets it go" {
  tab = adjusting_horizon()
  expect tab.count(css(".knot")) == 0
  drag(tab, [(300, 402), (301, 404)])
  expect tab.count(css(".knot")) == 2 and tab.count(css(".pin")) == 2
  drag(tab, [(300, 100)])
  expect tab.count(css(".knot")) == 0
  tab.click("Undo")
  expect tab.count(css(".outline")) == 0
}

test "a double click adds a point, and dragging that bends the line" {
  tab = adjusting_horizon()
  tab.double_click(surface())
  expect tab.count(css(".knot")) == 3
  drag(tab, [(600, 400), (600, 200)])
  expect color_at(tab, 600, 190) == red and color_at(tab, 600, 210) == blue
  expect color_at(tab, 5, 370) == red
}

test "a color slides along its own bank" {
  tab = adjusting_horizon()
  drag(tab, [(300, 400)])
  drag(tab, [(600, 427), (900, 300)])
  pin = css(".pin.current circle")
  expect (tab.attribute(pin, "cx")?.to_float() else 0.0).is_near(900.0, 2.0)
  expect (tab.attribute(pin, "cy")?.to_float() else 0.0) > 410.0
  expect tab.attribute(pin, "fill") == "#1435b8ff"
}

test "a drag that the browser cancels puts the line back" {
  tab = adjusting_horizon()
  tab.finger_down(surface(), 300.0, 400.0)
  tab.finger_move(surface(), 300.0, 600.0)
  expect color_at(tab, 900, 500) == red
  tab.cancel_touch()
  expect color_at(tab, 900, 500) == blue
}

// The selected line runs from (0, 400) to (1200, 400), with blue above it and yellow below.
fn selected_ground() -> BrowserTab {
  tab = open_tab("/")
  tab.resize(1280, 800)
  ground = through([(0, 400), (1200, 400)], left: blue, right: yellow)
  tab.store(:unsent, "painting", json.encode(Drawing.of([ground])))
  tab.press("n")
  tab
}

test "a horizon that's lowered by an unsteady hand keeps the sky out of the ground" {
  set_time_limit(120s)
  tab = selected_ground()
  begin_drag(tab, [(300, 400), (310, 430), (300 + each(30, -30), 460)])
  for x in [2, 600, 1197] {
    expect color_at(tab, x, 456) == blue and color_at(tab, x, 464) == yellow
  }

  tab.pointer_up()
  expect saved_knots(tab) == [(0, 460), (1200, 460)]
  tab.click("Undo")
  expect saved_knots(tab) == [(0, 400), (1200, 400)] and tab.is_disabled("Undo")
}

test "a long drag or an arrow key takes a horizon off the edge" {
  tab = selected_ground()
  drag(tab, [(300, 400), (330, 460), (400, 460)])
  expect saved_knots(tab) == [(100, 460), (1300, 460)]
  for key in ["ctrl+z", "right"] { tab.press(key) }
  expect saved_knots(tab) == [(1, 400), (1201, 400)]
}

test "an end that's dragged near the edge snaps to it" {
  set_time_limit(120s)
  tab = selected_ground()
  (dragged_to, landing) = each((6, 0), (100, 100))
  begin_drag(tab, [(0, 400), (dragged_to, 300)])
  expect (color_at(tab, 2, 310) == yellow) == (landing == 0)
  tab.pointer_up()
  expect saved_knots(tab) == [(landing, 300), (1200, 400)]
  tab.click("Undo")
  expect saved_knots(tab) == [(0, 400), (1200, 400)] and tab.is_disabled("Undo")
}

test "an end in the margin stops on the edge, whether its line is dragged or its layer" {
  set_time_limit(3m)
  tab = page_with(layered([[through([(-20, 400), (1220, 400)], left: blue, right: yellow)]]))
  tab.click(each("Adjust", "Move"))
  for (dx, start) in [(30, 0), (10, -10), (100, 80)] {
    drag(tab, [(300, 400), (300 + dx, 460)])
    expect saved_knots(tab) == [(start, 460), (start + 1240, 460)]
    if start <= 0 {
      expect [2, 600, 1197].all(x => color_at(tab, x, 464) == yellow)
    }

    tab.click("Undo")
  }
}

test "a point that's dragged beyond the margin stops at the margin's edge" {
  tab = page_with(Drawing.of([through([(300, 300), (500, 300)])]))
  tab.click("Adjust")
  drag(tab, [(400, 300)])
  drag(tab, [(500, 300), (1300, 860)])
  expect saved_knots(tab) == [(300, 300), (1230, 830)]
}

fn shine(x: Int, y: Int) -> Line {
  Line { ..through([(x, y), (x + 50, y - 20)], white, white), softness: 20 }
}

test "dragging a layer moves all its lines and no others, and one Undo puts them back" {
  before = layered([[horizon], [square, shine(350, 450)]])
  tab = page_with(before)
  tab.click("Move")
  drag(tab, [(100, 700), (101, 701)])
  expect tab.is_disabled("Undo")
  drag(tab, [(100, 700), (900, 100), (500, 600)])
  expect saved_drawing(tab)
    == layered([[horizon], [box(700, 300, 900, 500, yellow), shine(750, 350)]])
  expect color_at(tab, 400, 450) == blue and color_at(tab, 800, 503) == red
  tab.click("Undo")
  expect saved_drawing(tab) == before and tab.is_disabled("Undo")
}

test "the arrows nudge a layer from wherever the focus is, a step for each press" {
  tab = page_with(layered([[horizon], [square, shine(350, 450)]]))
  for target in ["Move", "Layer 1", "Layer 2"] { tab.click(target) }
  tab.key_down("right")
  for _ in 0..2 { tab.key_repeat("right") }
  tab.key_up("right")
  tab.press_in(surface(), "shift+up")
  expect saved_drawing(tab)
    == layered([[horizon], [box(303, 390, 503, 590, yellow), shine(353, 440)]])
  tab.click("Undo")
  expect saved_drawing(tab).layers[1].lines[1] == shine(353, 450)

  // A layer that's lifted in the list has the arrows to itself.
  tab.press_in("Move Layer 2", "space")
  for key in ["down", "space"] { tab.press(key) }
  expect saved_drawing(tab).layers[0].lines[1] == shine(353, 450)
}
