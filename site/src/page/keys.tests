import test_tabs { BrowserTab, css, open_tab, role }
import ../drawing/drawing { Drawing }
import ../paint/picture { paper }
import ../testing/colors { blue, red }
import ../testing/figures { through }
import ../testing/visitor {
  begin_drag, blank_page, color_at, drag, draw_horizon, page_with, saved_drawing, saved_knots,
  selected_horizon, surface,
}

with test_tabs

test "Escape, Undo or another tool cancels a stroke, and leaves the earlier ones" {
  set_time_limit(120s)
  tab = blank_page()
  draw_horizon(tab)
  begin_drag(tab, [(1210, 200), (-10, 200)])
  tab.press(each("escape", "ctrl+z", "a"))
  tab.point_at(surface(), 500.0, 250.0)
  tab.pointer_up()
  expect color_at(tab, 600, 100) == red and tab.is_disabled("Redo")
}

test "deleting a line in the middle of dragging it is one step to undo" {
  tab = selected_horizon()
  begin_drag(tab, [(300, 400), (300, 600)])
  tab.press("delete")
  tab.point_at(surface(), 300.0, 650.0)
  tab.pointer_up()
  expect color_at(tab, 600, 100) == paper
  tab.press("ctrl+z")
  expect color_at(tab, 600, 398) == red and color_at(tab, 600, 402) == blue
}

test "a line can be selected, nudged and flipped without a pointer" {
  tab = blank_page()
  draw_horizon(tab)
  tab.press("n")
  for _ in 0..3 { tab.press("shift+down") }
  tab.press("x")
  expect color_at(tab, 600, 428) == blue and color_at(tab, 600, 432) == red
  tab.press("escape")
  expect tab.count(css(".knot")) == 0
}

test "a line can be made and bent without a pointer" {
  tab = blank_page()
  for key in ["i", "shift+i", "shift+up", "shift+up"] { tab.press(key) }
  expect tab.count(css(".knot")) == 3
  expect color_at(tab, 600, 378).red > 200 and color_at(tab, 600, 382).red < 40
}

test "an arrow that's held down is one step to undo" {
  tab = selected_horizon()
  tab.key_down("down")
  for _ in 0..9 { tab.key_repeat("down") }
  tab.key_up("down")
  expect color_at(tab, 600, 408) == red
  tab.click("Undo")
  expect color_at(tab, 600, 402) == blue
}

test "a copy goes toward the middle of the page, and is what the arrows then move" {
  (ends, copied) = each(
    ([(900, 600), (1000, 700)], [(870, 571), (970, 671)]),
    ([(100, 600), (1000, 100)], [(130, 571), (1030, 71)]),
  )

  tab = page_with(Drawing.of([through(ends)]))
  for key in ["n", "ctrl+d", "down"] { tab.press(key) }
  expect saved_drawing(tab) == Drawing.of([through(ends), through(copied)])
}

test "Undo goes back 200 steps, and no further" {
  set_time_limit(5m)
  tab = page_with(Drawing.of([through([(100, 400), (300, 400)])]))
  expect tab.is_disabled("Undo")
  tab.press("n")
  for key in ["right", "ctrl+z"] {
    for _ in 0..205 { tab.press(key) }
  }

  expect saved_knots(tab) == [(105, 400), (305, 400)] and tab.is_disabled("Undo")
}

test "Shift keeps a stroke straight" {
  tab = blank_page()
  tab.key_down("shift")
  drag(tab, [(-10, 400), (600, 100), (1210, 400)])
  tab.key_up("shift")
  expect color_at(tab, 600, 300) == red
}

test "a stroke with Shift has two points, even if it ends near the page's edge" {
  tab = page_with(Drawing.of([]))
  (drawn, landed) = each(
    ([(100, 60), (1100, 11)], [(100, 60), (1100, 0)]),
    ([(100, 10), (1100, 10)], [(100, 0), (1100, 0)]),
    ([(8, 300), (1192, 500)], [(0, 300), (1200, 500)]),
  )

  tab.key_down("shift")
  drag(tab, drawn)
  tab.key_up("shift")
  expect saved_knots(tab) == landed
}

test "a stroke with Shift draws nothing if both its ends would snap to one corner" {
  tab = page_with(Drawing.of([]))
  tab.key_down("shift")
  drag(tab, [(2, 14), (14, 2)])
  expect saved_drawing(tab).line_count() == 0
  drag(tab, [(2, 14), (40, 2)])
  expect saved_drawing(tab).line_count() == 1 and saved_knots(tab) == [(0, 0), (40, 0)]
}

test "keys don't reach the painting from behind the help" {
  tab = selected_horizon()
  tab.click("How to paint")
  expect tab.has_text(role(:dialog), "Select the next line")
  tab.press("delete")
  tab.press("escape")
  expect tab.count(role(:dialog)) == 0 and tab.count(css(".knot")) == 2
}

test "Delete doesn't reach the painting from behind the Save menu" {
  tab = selected_horizon()
  tab.click("Save")
  for key in ["delete", "backspace"] { tab.press(key) }
  expect tab.count(role(:menu)) == 1 and tab.count(css(".outline")) == 1
  tab.press("escape")
  expect tab.count(role(:menu)) == 0 and tab.count(css(".knot")) == 2
  tab.press("delete")
  expect tab.count(css(".outline")) == 0
}

test "an arrow doesn't nudge from behind the Save menu, even if the painting has the focus" {
  tab = selected_horizon()
  before = tab.stored(:unsent, "painting")
  tab.click("Save")
  tab.press_in(surface(), "down")
  expect tab.count(role(:menu)) == 1 and tab.stored(:unsent, "painting") == before
}

// The clicks that open each menu and dialog. The last removes the button that had the focus.
const ways_to_cover: List<List<Text>> = [
  ["Save"],
  ["How to paint"],
  ["New"],
  ["New", "Discard painting 1"],
  ["New", "Discard painting 1", "Discard"],
]

test "no shortcut or arrow changes the painting behind any menu or dialog" {
  set_time_limit(3m)
  tab = blank_page()
  draw_horizon(tab)
  for target in ["New", "Silk"] { tab.click(target) }

  // This leaves a line selected, and something both to undo and to redo.
  for key in ["i", "down", "ctrl+z"] { tab.press(key) }
  before = tab.stored(:unsent, "painting")
  for target in ways_to_cover[each(0..ways_to_cover.size)] { tab.click(target) }
  presses = (commands + synonyms).filter(it => it.id != :cancel).map(it => Text(it.keys))
  for key in presses + ["left", "up", "shift+right", "shift+down"] {
    tab.press(key.replace("mod", "ctrl"))
    expect tab.count(role(:menu)) + tab.count(role(:dialog)) > 0
    expect tab.stored(:unsent, "painting") == before and tab.count(css(".knot")) == 2
  }
}

test "N and P go through the lines in opposite directions" {
  tab = blank_page()
  for y in [200, 400, 600] { draw_horizon(tab, y: y) }
  for (key, y) in [("p", 600.0), ("p", 400.0), ("n", 600.0), ("n", 200.0)] {
    tab.press(key)
    expect (tab.attribute(css(".pin.current line"), "y1")?.to_float() else 0.0).is_near(y, 1.0)
  }
}

// Each pair makes the same change to a selected line that runs from (400, 400) to (800, 400).
const drags_and_keys: List<(List<(Int, Int)>, List<Text>)> = [
  ([(500, 400), (510, 420)], ["shift+right", "shift+down", "shift+down"]),
  ([(400, 400), (390, 389)], [".", "shift+left", "shift+up", "up"]),
  ([(800, 400), (820, 400)], [",", "shift+right", "shift+right"]),
  ([(500, 400), (500, 410)], [".", ".", ".", "shift+down"]),
]

test "the keyboard can shape a line just as the pointer can" {
  set_time_limit(3m)
  tab = blank_page()
  drag(tab, [(400, 400), (800, 400)])
  drawn = tab.stored(:unsent, "painting")
  tab.press("ctrl+z")
  tab.press("i")
  expect tab.stored(:unsent, "painting") == drawn

  for (points, presses) in drags_and_keys {
    drag(tab, points)
    dragged = tab.stored(:unsent, "painting")
    for key in ["ctrl+z", "n"] + presses { tab.press(key) }
    expect dragged != drawn and tab.stored(:unsent, "painting") == dragged
    for _ in presses.filter(key => key != "." and key != ",") { tab.press("ctrl+z") }
    tab.press("n")
  }

  // A double click's place is only known to a pixel of the screen, which is 1.3 units here.
  tab.point_at(surface(), 600.0, 400.0)
  tab.double_click(surface())
  clicked = selected_knot_x(tab)
  for key in ["ctrl+z", "n", "shift+i"] { tab.press(key) }
  expect tab.count(css(".knot")) == 3 and selected_knot_x(tab).is_near(clicked, 1.3)
}

fn selected_knot_x(tab: BrowserTab) -> F64 {
  tab.attribute(css(".knot.current"), "x")?.to_float() else panic("no knot is selected")
}
