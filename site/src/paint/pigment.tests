import ../testing/colors { levels_apart }
import ./color { rgb }

fn half_and_half(first: u32, second: u32) -> Color {
  mix(Paint.of(rgb(first)), Paint.of(rgb(second)), 1, 2).color()
}

test "blue and yellow meet in green" {
  blue = each(0x0000ff, 0x1f4fd1, 0x0b3c8c, 0x3a8fe0)
  yellow = each(0xffff00, 0xffd91f, 0xf2c811)
  mixed = half_and_half(u32(blue), u32(yellow))
  expect Int(mixed.green) > Int(max(mixed.red, mixed.blue)) + 30
}

test "a pale yellow makes green too, though it takes more of it" {
  mixed = mix(Paint.of(rgb(0x0000ff)), Paint.of(rgb(0xfff066)), 7, 10).color()
  expect Int(mixed.green) > Int(max(mixed.red, mixed.blue)) + 15
}

test "yellow that's shaded with gray stays close to yellow" {
  mixed = half_and_half(0xffff00, 0xa0a0a0)
  expect 0 <= Int(mixed.green) - mixed.red < 25
}

test "red and yellow meet in orange" {
  mixed = half_and_half(0xff0000, 0xffff00)
  expect mixed.red == 255 and 70 < mixed.green < 150 and mixed.blue == 0
}

test "red and blue meet in purple" {
  mixed = half_and_half(0xff0000, 0x0000ff)
  expect mixed.red == mixed.blue and Int(mixed.green) * 2 < mixed.red
}

test "black and white meet in a gray that's darker than their average" {
  mixed = half_and_half(0x000000, 0xffffff)
  expect mixed.red == mixed.green == mixed.blue and 64 < mixed.red < 128
}

test "a color that's mixed with itself stays as it is" (color: Color, part: u8) {
  expect mix(Paint.of(color), Paint.of(color), part, 255).color() == color
}

// Up to seven eighths of the mixture is Clear. Any thinner, and its color hardly shows.
type Eighths = Int where 0 <= it <= 7

test "Clear thins a color, and doesn't tint it" (color: Color, part: Eighths) {
  thin = mix(Paint.of(color), clear_paint, part, 8).tint()
  expect thin.clearness == part * 512 and levels_apart(thin.color, color) <= 1
}

test "thin yellow is green over blue, and pale over paper" {
  thin = Tint { color: rgb(0xffd21f), clearness: 2048 }
  expect levels_apart(seen_over(thin, rgb(0x1435b8)), Color { red: 102, green: 185, blue: 91 }) <= 1
  expect levels_apart(seen_over(thin, rgb(0xf7f3ea)), Color { red: 251, green: 231, blue: 106 })
    <= 1
}

test "thin paint over its own color changes nothing" (tint: Tint) {
  expect seen_over(tint, tint.color) == tint.color
}
