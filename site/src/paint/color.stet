// A color as the screen shows it.
import json { Json }

pub data Color { red: u8, green: u8, blue: u8 }
pub Color is Ordered
pub Color is Json

// Makes a color from a number that's written as in CSS, such as 0xff8800.
pub fn rgb(code: u32) -> Color {
  Color { red: u8.wrap(code >> 16), green: u8.wrap(code >> 8), blue: u8.wrap(code) }
}

// The number that `rgb` makes this color from.
pub fn Color.code(self) -> u32 {
  claim result < 1 << 24 and rgb(result) == self

  (u32(@red) << 16) | (u32(@green) << 8) | @blue
}

pub fn Color.hex(self) -> Text { "#{Int(@red).hex(2)}{Int(@green).hex(2)}{Int(@blue).hex(2)}" }

// Reads what `hex` writes, which is also what a color field holds.
pub fn Color.from_hex(text: Str) -> Color? {
  digits = try text.strip_prefix("#")
  if digits.size != 6 { return none }
  rgb(try u32.of(try digits.parse_digits(16)))
}

// How two colors look together when the other covers `part` of a pixel. This mixes light, not
// paint.
pub fn Color.blended(self, other: Color, part: Int, whole: Int) -> Color {
  Color {
    red: blended_level(@red, other.red, part, whole),
    green: blended_level(@green, other.green, part, whole),
    blue: blended_level(@blue, other.blue, part, whole),
  }
}

fn blended_level(from: Int, to: Int, part: Int, whole: Int) -> u8 {
  u8(from + (to - from) * part / whole)
}

expect rgb(0x00ff80).blended(rgb(0x64ff00), 1, 4) == rgb(0x19ff60)
expect rgb(0x0a80ff).hex() == "#0a80ff"
expect Color.from_hex("#fff") is none
expect Color.from_hex("#12345g") is none

test "a color reads back from its text" (color: Color) {
  expect Color.from_hex(color.hex()) == color
}
