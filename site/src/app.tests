import test_tabs { css, open_tab }
import ./paint/color { Color, rgb }
import ./visitor { blank_page, color_at, drag, selected_horizon }

with test_tabs

test "blue and yellow meet in green, and each side of the page is exactly its bank's color" {
  tab = open_tab("/")
  tab.click("New")
  tab.click("Blue meets yellow")
  expect color_at(tab, 50, 400) == rgb(0x101f5c)
  expect color_at(tab, 1150, 400) == rgb(0xfff6d6)
  middle = color_at(tab, 600, 400)
  expect Int(middle.green) > Int(max(middle.red, middle.blue)) + 50
}

// Draws two crossing strokes in the given order, and reads back a spread of the painting's colors.
fn colors_after(strokes: [[(Int, Int); 2]]) -> List<Color> {
  tab = blank_page()
  for stroke in strokes { drag(tab, stroke) }
  seen = List.filled_by(12, at => color_at(tab, 300 + 50 * at, 250 + 70 * (at % 5)))
  tab.close()
  seen
}

test "the same strokes in another order give the same painting" {
  set_time_limit(120s)
  (rising, falling) = ([(200, 600), (900, 200)], [(300, 150), (1000, 650)])
  forward = colors_after([rising, falling])
  expect Set.of(forward).size > 6
  expect colors_after([falling, rising]) == forward
}

test "everything fits on a phone, with the whole painting in view" {
  tab = selected_horizon()
  tab.resize(360, 640)
  for tool in ["Adjust", "Recolor", "Move", "Draw"] {
    tab.click(tool)
    expect not tab.overflows_horizontally(css("html"))
    expect not tab.overflows_horizontally(css("aside"))
    canvas = tab.bounding_box(css("#painting"))
    expect canvas.width > 330.0 and canvas.y >= 0.0 and canvas.y + canvas.height < 320.0
  }
}

test "no run of clicks and keys breaks the page" {
  set_time_limit(120s)
  selected_horizon().run_random_steps(60)
}
