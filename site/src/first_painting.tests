// This follows "A first painting" in README.md, step by step. Change the two together.
import math { tau }
import test_tabs { open_tab }
import ./paint/color { Color, rgb }
import ./testing/colors { red }
import ./testing/visitor { color_at, drag, saved_png }

with test_tabs

fn brightness(color: Color) -> Int { Int(color.red) + color.green + color.blue }

// It goes clockwise, from any point of it.
fn round_the_middle(radius: F64, start: F64) -> List<(Int, Int)> {
  List.filled_by(37, step => {
    angle = tau * (start + F64(step) / 36.0)
    (600 + (radius * angle.cos()).to_int_clamped(), 400 + (radius * angle.sin()).to_int_clamped())
  })
}

test "the README's first painting is a shaded ball" {
  set_time_limit(5m)
  pale_blue = rgb(0xd6e6ff)
  tab = open_tab("/")
  tab.resize(1280, 800)
  for target in ["New", "Blank page"] { tab.click(target) }

  for target in ["Left color", "Pale blue", "Right color", "Pure red"] { tab.click(target) }

  drag(tab, round_the_middle(200.0, each(0.75, 0.1)))
  expect color_at(tab, 600, 400) == red and color_at(tab, 100, 100) == pale_blue

  for target in ["Recolor", "Pale red"] { tab.click(target) }
  drag(tab, [(480, 280)])

  tab.click("Dark red")
  drag(tab, [(720, 520)])
  diagonal = [-120, -60, 0, 60, 120].map(it => brightness(color_at(tab, 600 + it, 400 + it)))
  expect [0, 1, 2, 3].all(at => diagonal[at] > diagonal[at + 1] + 30)
  expect [(440, 240), (760, 560), (100, 700)].all(((x, y)) => color_at(tab, x, y) == pale_blue)

  expect saved_png(tab).name == "painting.png"
}
