import test_tabs { BrowserTab, css }
import ../drawing/line { Line }
import ../paint/color { Color }
import ../paint/picture { paper }
import ../testing/colors { levels_apart, red, yellow }
import ../testing/figures { horizon, layered, square }
import ../testing/visitor { blank_page, color_at, drag, draw_horizon, page_with, surface }

with test_tabs

test "the pen, the brush and a selected line can each be given Clear" {
  set_time_limit(120s)
  tab = blank_page()
  tab.click("Clear")
  expect tab.is_disabled("Lighter") and tab.is_disabled("Darker")
  draw_horizon(tab)
  expect color_at(tab, 600, 100) == red and color_at(tab, 600, 700) == paper

  for target in ["Recolor", "Clear", "The whole side"] { tab.click(target) }
  drag(tab, [(300, 100)])
  expect color_at(tab, 600, 100) == paper

  for target in ["Undo", "Adjust"] { tab.click(target) }
  drag(tab, [(300, 396)])
  tab.click("Clear")
  expect color_at(tab, 600, 100) == paper and tab.is_visible("Clear on the left at 50%")
}

fn shows_checks(tab: BrowserTab, selector: Str) -> Bool {
  tab.count(css("{selector} .checks")) == 1
}

test "Clear shows as checks in the controls" {
  set_time_limit(120s)
  tab = page_with(layered([[square]]))
  expect not shows_checks(tab, ".bank:first-child") and not shows_checks(tab, ".mixers")
  tab.click("Clear")
  expect [".bank:first-child", ".swatches", ".mixers"].all(target => shows_checks(tab, target))
  for target in ["Recolor", "Clear"] { tab.click(target) }
  tab.point_at(surface(), 100.0, 100.0)
  expect shows_checks(tab, ".well") and tab.count(css(".next-dab .dark-checks")) == 1
  for key in ["n", "l"] { tab.press(key) }
  expect shows_checks(tab, ".stop")
    and tab.attribute(css("#ribbon-left stop:first-child"), "stop-opacity") == "0"
  expect tab.count(css(".pin .dark-checks")) == 1 and tab.count(css(".bare .dark-checks")) == 1
}

test "the eyedropper takes the color that shows, from whichever layers make it" {
  shadow = Line { ..square, softness: 60 }
  tab = page_with(layered([[horizon], [shadow], []]))
  for (x, y) in [(900, 100), (300, 450)] {
    seen = color_at(tab, x, y)
    tab.click("Take a color from the painting")
    drag(tab, [(x, y)])

    // The pointer's place is only known to a pixel of the screen.
    expect levels_apart(Color.from_hex(tab.value("Any color")) else yellow, seen) <= 3
    expect tab.attribute("Clear", "aria-pressed") == "false"
  }
}
