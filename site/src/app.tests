import test_tabs { css, open_tab }
import ./paint/color { Color, rgb }
import ./paint/picture { paper }
import ./testing/colors { yellow }
import ./testing/figures { horizon, layered, square }
import ./testing/visitor { blank_page, color_at, drag, page_with, selected_horizon, surface }

with test_tabs

test "blue and yellow meet in green, and each side of the page is exactly its bank's color" {
  tab = open_tab("/")
  tab.click("New")
  tab.click("Blue meets yellow")
  expect color_at(tab, 50, 400) == rgb(0x101f5c)
  expect color_at(tab, 1150, 400) == rgb(0xfff6d6)
  middle = color_at(tab, 600, 400)
  expect Int(middle.green) > Int(max(middle.red, middle.blue)) + 50
}

// Draws two crossing strokes in the given order, and reads back a spread of the painting's colors.
fn colors_after(strokes: [[(Int, Int); 2]]) -> List<Color> {
  tab = blank_page()
  for stroke in strokes { drag(tab, stroke) }
  seen = List.filled_by(12, at => color_at(tab, 300 + 50 * at, 250 + 70 * (at % 5)))
  tab.close()
  seen
}

test "the same strokes in another order give the same painting" {
  set_time_limit(120s)
  (rising, falling) = ([(200, 600), (900, 200)], [(300, 150), (1000, 650)])
  forward = colors_after([rising, falling])
  expect Set.of(forward).size > 6
  expect colors_after([falling, rising]) == forward
}

test "everything fits on a phone, with the whole painting in view" {
  tab = selected_horizon()
  tab.resize(360, 640)
  for tool in ["Adjust", "Recolor", "Move", "Draw"] {
    tab.click(tool)
    expect not tab.overflows_horizontally(css("html"))
    expect not tab.overflows_horizontally(css("aside"))
    canvas = tab.bounding_box(css("#painting"))
    expect canvas.width > 330.0 and canvas.y >= 0.0 and canvas.y + canvas.height < 320.0
  }
}

test "no run of clicks and keys breaks the page" {
  set_time_limit(120s)
  selected_horizon().run_random_steps(60)
}

test "eight layers can be worked with on a phone, while the painting stays in view" {
  set_time_limit(120s)
  tab = page_with(layered([[horizon], [square]]))
  tab.resize(360, 640)
  for _ in 0..6 { tab.click("Add a layer") }
  for target in ["Hide layer 1", "Layer 2", "Move"] { tab.click(target) }
  tab.finger_down(surface(), 400.0, 500.0)
  tab.finger_move(surface(), 800.0, 300.0)
  tab.finger_up()
  expect color_at(tab, 800, 300) == yellow and color_at(tab, 400, 500) == paper
  expect not tab.overflows_horizontally(css("html"))
    and not tab.overflows_horizontally(css("aside"))
  expect tab.bounding_box(css("#painting")).y >= 0.0
}
