import test_tabs { open_tab }
import ./paint/color { rgb }
import ./visitor { color_at }

with test_tabs

test "blue and yellow meet in green, and each side of the page is exactly its bank's color" {
  tab = open_tab("/")
  tab.click("New")
  tab.click("Blue meets yellow")
  expect color_at(tab, 50, 400) == rgb(0x101f5c)
  expect color_at(tab, 1150, 400) == rgb(0xfff6d6)
  middle = color_at(tab, 600, 400)
  expect Int(middle.green) > Int(max(middle.red, middle.blue)) + 50
}
