import test_tabs { BrowserTab, css }
import ../visitor { begin_drag, blank_page, blue, color_at, drag, draw_horizon, red, surface }

with test_tabs

fn adjusting_horizon() -> BrowserTab {
  tab = blank_page()
  draw_horizon(tab)
  tab.click("Adjust")
  tab
}

test "dragging a line moves it, and one undo puts it back" {
  tab = adjusting_horizon()
  drag(tab, [(300, 402), (300, 500), (300, 602)])
  expect color_at(tab, 900, 595) == red and color_at(tab, 900, 605) == blue
  tab.click("Undo")
  expect color_at(tab, 900, 395) == red and color_at(tab, 900, 405) == blue
  tab.click("Redo")
  expect color_at(tab, 900, 595) == red
}

test "an unsteady click selects a line without moving it, and a click elsewhere lets it go" {
  tab = adjusting_horizon()
  expect tab.count(css(".knot")) == 0
  drag(tab, [(300, 402), (301, 404)])
  expect tab.count(css(".knot")) == 2 and tab.count(css(".pin")) == 2
  drag(tab, [(300, 100)])
  expect tab.count(css(".knot")) == 0
  tab.click("Undo")
  expect tab.count(css(".outline")) == 0
}

test "a double click adds a point, and dragging that bends the line" {
  tab = adjusting_horizon()
  tab.double_click(surface())
  expect tab.count(css(".knot")) == 3
  drag(tab, [(600, 400), (600, 200)])
  expect color_at(tab, 600, 190) == red and color_at(tab, 600, 210) == blue
  expect color_at(tab, 5, 370) == red
}

test "a color slides along its own bank" {
  tab = adjusting_horizon()
  drag(tab, [(300, 400)])
  drag(tab, [(600, 427), (900, 300)])
  pin = css(".pin.current circle")
  expect (tab.attribute(pin, "cx")?.to_float() else 0.0).is_near(900.0, 2.0)
  expect (tab.attribute(pin, "cy")?.to_float() else 0.0) > 410.0
  expect tab.attribute(pin, "fill") == "rgb(20 53 184)"
}

test "a drag that the browser cancels puts the line back" {
  tab = adjusting_horizon()
  tab.finger_down(surface(), 300.0, 400.0)
  tab.finger_move(surface(), 300.0, 600.0)
  expect color_at(tab, 900, 500) == red
  tab.cancel_touch()
  expect color_at(tab, 900, 500) == blue
}
