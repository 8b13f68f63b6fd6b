import ../paint/color { rgb }
import ../paint/tint { clear }

const full_red = rgb(0xff0000)
const full_yellow = rgb(0xffff00)
const orange = rgb(0xff5300)

// The stops are out of order on purpose.
const red_to_yellow = Bank {
  stops: [Stop { along: 7500, color: full_yellow }, Stop { along: 2500, color: full_red }],
}

fn is_about(a: Color, b: Color) -> Bool {
  a.red == b.red and a.blue == b.blue and (Int(a.green) - b.green).abs() <= 1
}

test "a bank has each stop's color at that stop, and a mixture between two" (is_loop: Bool) {
  expect red_to_yellow.paint_at(2500, is_loop).color() == full_red
  expect red_to_yellow.paint_at(7500, is_loop).color() == full_yellow
  expect is_about(red_to_yellow.paint_at(5000, is_loop).color(), orange)
}

test "an open line keeps its outermost colors to its ends" {
  expect red_to_yellow.paint_at(0, false).color() == full_red
  expect red_to_yellow.paint_at(line_end, false).color() == full_yellow
}

test "a loop's colors have no seam where it closes" {
  expect is_about(red_to_yellow.paint_at(0, true).color(), orange)
  expect is_about(red_to_yellow.paint_at(line_end, true).color(), orange)
}

test "a bank arrives in the oldest of the colors at a place, and leaves in the newest" {
  crowded = Bank {
    stops: [full_red, orange, full_yellow].map(color => Stop { along: 5000, color }),
  }

  is_loop = each(false, true)
  expect is_about(crowded.paint_at(4999, is_loop).color(), full_red)
  expect crowded.paint_at(5000, is_loop).color() == full_yellow

  // A loop has to get back from the one to the other, and is halfway there at its seam.
  expect is_about(crowded.paint_at(0, is_loop).color(), if is_loop { orange } else { full_red })
  expect is_about(
    crowded.paint_at(line_end, is_loop).color(),
    if is_loop { orange } else { full_yellow },
  )
}

test "on a loop, the nearest stop may be across the seam" {
  seamed = Bank {
    stops: [Stop { along: 3000, color: full_red }, Stop { along: 9900, color: full_yellow }],
  }

  expect seamed.nearest_stop(100, true) == 1 and seamed.nearest_stop(100, false) == 0
}

test "a color fades to Clear along a bank, and stays the same color as it thins" {
  fading = Bank { stops: [Stop { along: 0, color: full_yellow }, Stop.of(8000, clear)] }
  thin = fading.paint_at(2000, false).tint()
  expect thin.clearness == 1024 and is_about(thin.color, full_yellow)
  expect fading.paint_at(9000, false).tint() == clear
}
