import test_tabs { BrowserTab, css, wait }
import ../testing/colors { blue, red, white, yellow }
import ../testing/figures { box, horizon, layered, square }
import ../testing/visitor { color_at, drag, page_with }

with test_tabs

test "a shape stands in front of a line in the layer behind it, which the tools don't reach" {
  tab = page_with(layered([[horizon], [square]]))
  expect [450, 499, 501, 550].all(y => color_at(tab, 400, y) == yellow)
  expect color_at(tab, 290, 490) == blue and color_at(tab, 510, 510) == red
  tab.click("Adjust")
  drag(tab, [(900, 500)])
  expect tab.count(css(".outline")) == 1 and tab.count(css(".knot")) == 0
  drag(tab, [(400, 400)])
  expect tab.count(css(".knot")) == 4
}

// Each job in a worker takes a test 10 ms, so this counts the layers that are painted too.
fn ms_until(is_done: fn() -> Bool) -> Int {
  for steps in 0..100 {
    if is_done() { return 10 * steps }
    wait(10ms)
  }

  panic("it's never done")
}

// How long the draft takes after a nudge, and then the finished picture.
fn delays(tab: BrowserTab) -> (Int, Int) {
  _ = color_at(tab, 0, 0)
  for key in ["n", "down"] { tab.press(key) }
  canvas = css("#painting")
  draft = ms_until(() => tab.attribute(canvas, "width") == "375")
  finished = ms_until(() => tab.attribute(canvas, "aria-busy") == "false")
  tab.close()
  (draft, finished)
}

test "a change to one layer of eight is painted as soon as if it were alone" {
  set_time_limit(120s)
  layers = List.filled_by(8, at => [box(100 * at, 100, 100 * at + 150, 300, white)].list())
  expect delays(page_with(layered(layers))) == delays(page_with(layered(layers[7..])))
}
