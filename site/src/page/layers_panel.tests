import test_tabs { BrowserTab, becomes_true, css, open_tab, wait }
import ../editing/tool { Tool }
import ../testing/colors { blue, white, yellow }
import ../testing/figures { box, horizon, layered, square }
import ../testing/visitor { color_at, drag, page_with, saved_drawing, saved_png, surface }

with test_tabs

const table_and_square = layered([[horizon], [square]])

fn listed(tab: BrowserTab) -> List<Text> { tab.texts(css(".choose")) }
fn current(tab: BrowserTab) -> List<Text> { tab.texts(css(".choose[aria-pressed=true]")) }

test "a layer that's hidden or moved to the back leaves the horizon alone, until one Undo" {
  set_time_limit(3m)
  tab = page_with(layered([[horizon]]))
  alone = saved_png(tab).body
  tab.close()
  both = page_with(table_and_square)
  with_square = saved_png(both).body
  for control in ["Hide layer 2", "Move the layer back"] {
    both.click(control)
    expect color_at(both, 400, 450) == blue and saved_png(both).body == alone
    both.click("Undo")
    expect color_at(both, 400, 450) == yellow and both.is_disabled("Undo")
  }

  expect with_square != alone and saved_png(both).body == with_square
}

test "the layers' order, and which are hidden, outlast a reload, a file, New and another tab" {
  set_time_limit(3m)
  tab = page_with(layered([[horizon], [square], [box(400, 300, 600, 550, white)], [square]]))
  for target in ["Hide layer 4", "Layer 3"] { tab.click(target) }
  expect color_at(tab, 450, 450) == white
  tab.click("Move the layer back")
  arranged = saved_drawing(tab)
  expect_arranged(tab)
  tab.reload()
  expect_arranged(tab)
  other = open_tab("/")
  expect_arranged(other)
  other.close()

  for target in ["Save", "The lines, to open again later", "New", "Blank page"] {
    tab.click(target)
  }

  expect listed(tab) == ["Layer 1"]
  tab.add_file("painting.json", "application/json", tab.downloads()[0].body)
  tab.type(css("input[type=file]"), "painting.json")
  wait(100ms)
  expect_arranged(tab)

  for target in ["New", "Silk", "New"] { tab.click(target) }
  expect tab.texts(css(".kept small")) == ["4 lines in 4 layers"]
  tab.click("Painting 1")
  expect_arranged(tab)
  expect saved_drawing(tab) == arranged
}

fn expect_arranged(tab: BrowserTab) {
  expect listed(tab) == ["Layer 4", "Layer 2", "Layer 3", "Layer 1"]
  expect tab.count("Show layer 4") == 1
  expect color_at(tab, 450, 450) == yellow and color_at(tab, 550, 450) == white
}

test "each tab keeps its own current layer as the other changes them" {
  set_time_limit(120s)
  first = page_with(table_and_square)
  first.click("Layer 1")
  second = open_tab("/")
  second.click("Move the layer back")
  expect becomes_true(2s, () => listed(first) == ["Layer 1", "Layer 2"])
  expect current(first) == ["Layer 1"] and current(second) == ["Layer 2"]
  first.click("Delete the layer")
  expect becomes_true(2s, () => listed(second) == ["Layer 2"])
  expect second.is_disabled("Delete the layer")
}

test "a ninth layer can't be added, and a file with nine is refused" {
  set_time_limit(120s)
  tab = page_with(table_and_square)
  for _ in 0..6 { tab.click("Add a layer") }
  expect tab.is_disabled("Add a layer") and current(tab) == ["Layer 8"]
  tab.press("shift+l")
  eight = tab.stored(:unsent, "painting") else ""
  nine = eight.replace(`"layers":[`, `"layers":[{"number":9},`)
  tab.add_file("nine.json", "application/json", nine.bytes)
  tab.type(css("input[type=file]"), "nine.json")
  expect becomes_true(1s, () => tab.is_visible("That file isn't a painting from this page."))
  expect listed(tab).size == 8
}

test "no tool or key changes a hidden layer, and the page says why" {
  set_time_limit(120s)
  tab = page_with(table_and_square)
  for key in ["n", "h"] { tab.press(key) }
  hidden = saved_drawing(tab)
  for tool in Tool.all {
    tab.click(tool.title)
    expect tab.texts(css(".hint"))
      == ["Layer 2 is hidden, so nothing in it can be changed. Show it, or choose another layer."]

    drag(tab, [(400, 400), (500, 300), (700, 200)])
    tab.press_in(surface(), "down")
  }

  for key in ["n", "x", "down", "shift+i", "ctrl+d", "delete", "i"] { tab.press(key) }
  expect saved_drawing(tab) == hidden and tab.count(css(".outline")) == 0
  tab.click("Show just the lines")
  expect tab.count(css(".bare .edge")) == 1
  tab.click("Show layer 2")
  expect tab.count(css(".bare .edge")) == 2 and saved_drawing(tab) == table_and_square
}

test "the keyboard can add, choose, move and delete a layer" {
  tab = page_with(table_and_square)
  for key in ["b", "b", "shift+l"] { tab.press(key) }
  expect listed(tab) == ["Layer 2", "Layer 3", "Layer 1"] and current(tab) == ["Layer 3"]
  for key in ["shift+b", "f", "shift+f"] { tab.press(key) }
  expect listed(tab) == ["Layer 1", "Layer 2", "Layer 3"] and current(tab) == ["Layer 1"]
  tab.press_in("Delete the layer", "enter")
  expect listed(tab) == ["Layer 2", "Layer 3"] and current(tab) == ["Layer 2"]
}

test "a new layer takes the lowest number that's free" {
  tab = page_with(layered([[horizon], [square], []]))
  for target in ["Layer 2", "Delete the layer", "Layer 3", "Add a layer"] { tab.click(target) }
  expect saved_drawing(tab).layers.map(layer => Int(layer.number)) == [1, 3, 2]
}

test "a layer can be dragged to another place in the list" {
  tab = page_with(layered([[horizon], [square], []]))
  tab.press_in("Move Layer 1", "space")
  for key in ["up", "up", "space"] { tab.press(key) }
  expect listed(tab) == ["Layer 1", "Layer 3", "Layer 2"] and color_at(tab, 400, 450) == blue
  tab.click("Undo")
  expect listed(tab) == ["Layer 3", "Layer 2", "Layer 1"] and tab.is_disabled("Undo")
}

// What a layer's small picture shows at a point of the page.
fn small_color(tab: BrowserTab, number: Int, x: Int, y: Int) -> (Int, Int, Int) {
  wait(500ms)
  canvas = css("[aria-label='Layer {number}'] canvas")
  scale = tab.bounding_box(canvas).width / 1200.0
  seen = tab.color_at(canvas, F64(x) * scale, F64(y) * scale)
  (seen.r, seen.g, seen.b)
}

test "each layer's small picture shows its own lines, even if it's hidden, and follows changes" {
  set_time_limit(120s)
  tab = page_with(table_and_square)
  tab.click("Hide layer 1")
  tab.reload()
  expect small_color(tab, 1, 400, 300) == (20, 53, 184)
  expect small_color(tab, 2, 400, 500) == (255, 210, 31)
  expect small_color(tab, 2, 900, 200).0 < 160
  for key in ["n", "x"] { tab.press(key) }
  expect small_color(tab, 2, 900, 200) == (255, 210, 31)
}
