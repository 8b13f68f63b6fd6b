import json
import test_tabs { becomes_true, css, open_tab, role, wait }
import ../testing/colors { red }
import ../testing/figures { horizon }
import ../testing/visitor { blank_page, color_at, draw_horizon, saved_drawing }

with test_tabs

test "the gallery shows each example, and says how many lines it takes" {
  tab = open_tab("/")
  tab.click("New")
  expect tab.texts(css(".tile small"))
    == ["All yours", "10 lines", "9 lines in 3 layers", "9 lines", "5 lines", "5 lines", "2 lines"]
  wait(1s)
  seen = tab.color_at(css(".tile:last-child canvas"), 5.0, 60.0)
  expect (seen.r, seen.g, seen.b) == (0x10, 0x1f, 0x5c)
  tab.press("escape")
  expect tab.count(role(:dialog)) == 0 and tab.is_disabled("Undo")
}

test "undo brings back the painting that an example replaced" {
  tab = blank_page()
  draw_horizon(tab)
  tab.click("New")
  tab.click("Silk")
  expect color_at(tab, 600, 100) != red
  tab.click("Undo")
  expect color_at(tab, 600, 100) == red
}

test "a blank page comes with the pen in hand" {
  tab = open_tab("/")
  tab.click("Adjust")
  tab.click("New")
  tab.click("Blank page")
  expect tab.attribute("Draw", "aria-pressed") == "true"
}

test "a painting that an example replaced can be had back after a reload" {
  tab = blank_page()
  draw_horizon(tab)
  tab.click("New")
  tab.click("Silk")
  tab.reload()
  tab.click("New")
  tab.click("Painting 1")
  expect color_at(tab, 600, 100) == red
}

test "however a painting is replaced, and in whichever tab, it can be had back" {
  set_time_limit(3m)
  first = blank_page()
  draw_horizon(first)
  second = open_tab("/")
  tile = each(some("Blank page"), some("Silk"), none)
  if tile is some(title) {
    second.click("New")
    second.click(title)
  } else {
    second.add_file("empty.json", "application/json", `{"lines":[]}`.bytes)
    second.type(css("input[type=file]"), "empty.json")
  }

  expect becomes_true(2s, () => first.is_disabled("Undo"))
  second.close()
  first.click("New")
  first.click("Painting 1")
  expect color_at(first, 600, 100) == red
}

test "each painting is kept once, an example isn't kept, and discarding one asks first" {
  set_time_limit(120s)
  tab = blank_page()
  draw_horizon(tab)
  for title in ["Silk", "Painting 1", "Blank page"] {
    tab.click("New")
    tab.click(title)
  }

  for y in [200, 600] { draw_horizon(tab, y: y) }
  tab.click("New")
  tab.click("Silk")
  tab.click("New")
  expect tab.texts(css(".kept small")) == ["1 line", "2 lines"]

  tab.click("Discard painting 1")
  tab.click("Cancel")
  expect tab.count(css(".kept")) == 2
  tab.click("Discard painting 1")
  tab.click("Discard")
  wait(1s)
  tab.reload()
  tab.click("New")
  expect tab.texts(css(".kept small")) == ["2 lines"]
}

test "a painting that was kept before there were layers opens as one layer" {
  tab = open_tab("/")
  tab.store_file("shelf/1", json.fill(`{"lines": [?]}`, horizon).bytes)
  tab.reload()
  tab.click("New")
  tab.click("Painting 1")
  expect saved_drawing(tab) == Drawing.of([horizon]) and color_at(tab, 600, 700) == red
}

test "the apple stands in front of the table's edge, and casts a shadow" {
  tab = open_tab("/")
  for target in ["New", "An apple, in layers"] { tab.click(target) }
  (on_edge, shaded) = (color_at(tab, 560, 470), color_at(tab, 800, 630))
  for target in ["Hide layer 1", "Hide layer 2"] { tab.click(target) }
  expect color_at(tab, 560, 470) == on_edge
  tab.click("Show layer 1")
  expect color_at(tab, 800, 630).red > Int(shaded.red) + 80
}
