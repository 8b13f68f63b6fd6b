import test_tabs { css, role }
import ../testing/visitor { blank_page, draw_horizon }

with test_tabs

test "the bare lines show each color on its own side, and follow changes" {
  tab = blank_page()
  draw_horizon(tab)
  tab.click("Show just the lines")
  (left, right) = (css(".bare polyline:nth-of-type(2)"), css(".bare polyline:nth-of-type(3)"))
  expect tab.attribute(left, "stroke") == "#d7263dff"
  expect tab.attribute(left, "points")?.starts_with("-10.0,396.5 ") == true
  expect tab.attribute(right, "stroke") == "#1435b8ff"

  draw_horizon(tab, y: 600)
  expect tab.count(css(".bare .edge")) == 2
  tab.click("Show just the 2 lines")
  expect tab.count(role(:img, "The bare lines")) == 0
}
