import test_tabs { becomes_true, css, open_blank_tab, open_tab, wait }
import ../paint/picture { paper }
import ../testing/colors { blue, red, yellow }
import ../testing/figures { horizon, layered, through }
import ../testing/visitor {
  begin_drag, blank_page, color_at, draw_horizon, saved_drawing, saved_png, selected_horizon,
}

with test_tabs

test "the painting is still there after a reload, without a stroke that wasn't finished" {
  tab = blank_page()
  draw_horizon(tab)
  begin_drag(tab, [(1210, 200), (-10, 200)])
  tab.reload()
  expect color_at(tab, 600, 100) == red and color_at(tab, 600, 700) == blue
}

test "a nudge is kept even if the page never hears its key let go" {
  tab = selected_horizon()
  tab.key_down("down")
  for _ in 0..9 { tab.key_repeat("down") }
  tab.reload()
  expect color_at(tab, 600, 408) == red
}

// A page test can't kill its browser, but this is the only area that's put back after that.
test "the painting is kept where it outlasts a crash" {
  tab = blank_page()
  draw_horizon(tab, y: 321)
  expect tab.stored(:unsent, "painting")?.contains(`"y":321`) == true
}

test "a painting that an earlier version saved is still there, and can be changed" {
  tab = open_blank_tab()
  earlier = through([(0, 400), (1200, 400)], left: yellow, right: blue)
  tab.store(:local, "painting", json.fill(`{"lines": [?]}`, earlier))
  tab.visit("/")
  expect color_at(tab, 600, 100) == yellow
  tab.press("n")
  tab.press("x")
  tab.reload()
  expect color_at(tab, 600, 100) == blue
}

test "a painting from before there were layers is one layer, and keeps the ones that are added" {
  tab = open_tab("/")
  tab.store(:unsent, "painting", json.fill(`{"lines": [?]}`, horizon), is_heard: false)
  tab.reload()
  expect tab.texts(css(".choose")) == ["Layer 1"] and color_at(tab, 600, 700) == red
  tab.click("Add a layer")
  expect saved_drawing(tab) == layered([[horizon], []])
}

test "two tabs show the same painting, and neither can undo the other's work" {
  set_time_limit(120s)
  first = blank_page()
  draw_horizon(first)
  second = open_tab("/")
  second.click("Pure yellow")
  draw_horizon(second, y: 200)
  expect becomes_true(2s, () => first.is_disabled("Undo"))
  expect color_at(first, 600, 100) == yellow and color_at(first, 600, 700) == blue
}

test "saved text that can't be read gives the first painting" {
  tab = blank_page()
  tab.store(:unsent, "painting", `{"lines":[{"knots":[]}]}`, is_heard: false)
  tab.reload()
  tab.click("Adjust")
  expect tab.count(css(".outline")) == 10
}

test "saved lines open again as the same painting" {
  tab = blank_page()
  draw_horizon(tab, y: 300)
  tab.click("Save")
  tab.click("The lines, to open again later")
  tab.click("Undo")
  expect color_at(tab, 600, 100) == paper
  tab.add_file("painting.json", "application/json", tab.downloads()[0].body)
  tab.type(css("input[type=file]"), "painting.json")
  wait(100ms)
  expect color_at(tab, 600, 298) == red and color_at(tab, 600, 302) == blue
}

test "a very large painting that was saved opens again, once it's been asked about" {
  set_time_limit(3m)
  tab = open_tab("/")
  hatching = List.filled_by(840, at => through([(0, at % 400), (1200, at % 400)], blue, blue))
  tab.store(:unsent, "painting", json.encode(Drawing.of(hatching)))
  tab.click("Save")
  tab.click("The lines, to open again later")
  tab.add_file("painting.json", "application/json", tab.downloads()[0].body)
  tab.click("New")
  tab.click("Blank page")
  for (answer, label) in [
    ("Cancel", "Show just the lines"),
    ("Open it", "Show just the 840 lines"),
  ] {
    tab.type(css("input[type=file]"), "painting.json")
    expect becomes_true(2s, () => tab.is_visible("Open this very large painting?"))
    tab.click(answer)
    expect tab.is_visible(label)
  }
}

test "a file of another kind is refused, and the painting stays" {
  tab = blank_page()
  draw_horizon(tab)
  tab.add_file("notes.json", "application/json", [0xff, 0xfe])
  tab.type(css("input[type=file]"), "notes.json")
  expect becomes_true(1s, () => tab.is_visible("That file isn't a painting from this page."))
  expect color_at(tab, 600, 100) == red
}

test "the picture is saved at full size, even while the page shows a draft" {
  tab = blank_page()
  draw_horizon(tab)
  png = saved_png(tab)
  expect tab.downloads().size == 1
  expect png.name == "painting.png" and png.body[1..4] == "PNG".bytes
  expect png.body.be32(16) == 1200 and png.body.be32(20) == 800
}
