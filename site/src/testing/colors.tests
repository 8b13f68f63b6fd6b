// Colors for tests to paint with, and how far apart two are.
import ../paint/color { Color, rgb }
import ../paint/pigment { Paint, seen_over }

// These are the palette's, so a page test can choose them by name.
pub const red = rgb(0xd7263d)
pub const yellow = rgb(0xffd21f)
pub const blue = rgb(0x1435b8)
pub const white = rgb(0xffffff)

// The most that two colors differ by, in red, green or blue.
pub fn levels_apart(a: Color, b: Color) -> Int {
  gaps = [Int(a.red) - b.red, Int(a.green) - b.green, Int(a.blue) - b.blue]
  gaps.map(gap => gap.abs()).max() else 0
}

// Thin paint is judged over both black and white.
pub fn largest_difference(a: Paint, b: Paint) -> Int {
  if a.clearness == 0 and b.clearness == 0 { return levels_apart(a.color(), b.color()) }
  gaps = [rgb(0), rgb(0xffffff)].map(
    behind => levels_apart(seen_over(a.tint(), behind), seen_over(b.tint(), behind))
  )
  max(gaps[0], gaps[1])
}
