// The pigment model. A color is turned into a Paint, paints mix by taking a plain average, and the
// average is turned back into a color. Two things make that behave like paint and not like light.
//
// - A paint absorbs light, so mixing multiplies what each one reflects. A Paint therefore holds
//   tones, which are logarithms of the screen's levels.
// - Blue and yellow pigments both reflect more green than they seem to. A Paint counts that hidden
//   green too, and it shows once the blue and the yellow have canceled each other out.
//
// Clear is a paint with no pigment in it. It thins whatever it's mixed with, and leaves that much
// room for the color that's behind.
import ./color { Color }
import ./tint { Tint, clear, fully_clear }

const lightest = 4095

// Even a black pigment reflects a little. Without this, a trace of black would swamp any mixture.
const glare = 0.3

// The hidden green of the strongest blue or yellow, in parts of `green_unit`.
const most_hidden_green = 370
const green_unit = 1024

// The gap between red and blue, in tones, below which a color hides hardly any green.
const easing = 1500

type Tone = Int where 0 <= it <= lightest

// Green is in finer units than red and blue, so that its hidden part comes off again exactly.
pub data Paint { red: i32, green: i32, blue: i32, clearness: i32 = 0 }
pub Paint is Ordered

pub const clear_paint = Paint { red: 0, green: 0, blue: 0, clearness: fully_clear }

const tones: List<Tone> = List.filled_by(256, tone_of_level)
const levels: List<u8> = List.filled_by(lightest + 1, level_of_tone)

fn tone_of(level: u8) -> Tone {
  claim levels[result] == level

  tones[level]
}

fn tone_of_level(level: Int) -> Tone {
  share = (F64(level) / 255.0 / glare).log1p() / (1.0 / glare).log1p()
  (share * F64(lightest)).round().to_int_clamped(0, lightest)
}

fn level_of_tone(tone: Int) -> u8 {
  share = glare * (F64(tone) / F64(lightest) * (1.0 / glare).log1p()).expm1()
  u8((share * 255.0).round().to_int_clamped(0, 255))
}

// A paint's green is its visible green times `gain`, plus `lift`. A blue hides green whatever its
// shade. Among warm colors, yellow hides as much as blue, orange hides little, and red swallows
// more than it seems to, which keeps its purples clean.
data HiddenGreen { gain: Int, lift: Int }

fn hidden_green(red: Tone, blue: Tone) -> HiddenGreen {
  claim green_unit <= result.gain <= green_unit + 2 * most_hidden_green
  claim result.lift.abs() <= most_hidden_green * lightest

  amount = hidden_amounts[(red - blue).abs()]
  if red > blue {
    return HiddenGreen { gain: green_unit + 2 * amount, lift: -amount * lightest }
  }

  HiddenGreen { gain: green_unit, lift: amount * lightest }
}

type HiddenAmount = Int where 0 <= it <= most_hidden_green

// This is a table, since every pixel of thin paint needs it three times.
const hidden_amounts: List<HiddenAmount> = List.filled_by(lightest + 1, hidden_amount)

// The amount is nearly in proportion to how far the color leans from gray, so thinning a paint
// with white uncovers little green. It eases off near gray, or gradients would have a crease.
fn hidden_amount(lean: Int) -> HiddenAmount {
  eased = lean * lean / (lean + easing) * (lightest + easing) / lightest
  min(eased * most_hidden_green / lightest, most_hidden_green)
}

pub fn Paint.of(color: Color) -> Paint {
  (red, blue) = (tone_of(color.red), tone_of(color.blue))
  hidden = hidden_green(red, blue)
  green = tone_of(color.green) * hidden.gain + hidden.lift
  Paint { red: i32(red), green: i32(green), blue: i32(blue) }
}

pub fn Paint.of_tint(tint: Tint) -> Paint {
  claim if tint.clearness == 0 { result == Paint.of(tint.color) }
  claim if tint.is_clear() { result == clear_paint }

  mix(Paint.of(tint.color), clear_paint, tint.clearness, fully_clear)
}

// The color of the pigment alone, however thin it is.
pub fn Paint.color(self) -> Color {
  if @clearness == 0 { return color_of(@red, @green, @blue) }
  cover = fully_clear - Int(@clearness)
  if cover <= 0 { return clear.color }
  color_of(
    Int(@red) * fully_clear / cover,
    Int(@green) * fully_clear / cover,
    Int(@blue) * fully_clear / cover,
  )
}

// The solver can overshoot a little, in clearness as it can in color.
pub fn Paint.tint(self) -> Tint {
  Tint { color: @color(), clearness: u16(@clearness.clamp(0, fully_clear)) }
}

// A mixture can hold more green than the screen can show, and then it shows as much as it can.
fn color_of(red_amount: Int, green_amount: Int, blue_amount: Int) -> Color {
  (red, blue) = (red_amount.clamp(0, lightest), blue_amount.clamp(0, lightest))
  hidden = hidden_green(red, blue)
  green = ((green_amount - hidden.lift) / hidden.gain).clamp(0, lightest)
  Color { red: levels[red], green: levels[green], blue: levels[blue] }
}

// Thin paint mixes with what's behind it, in proportion to how much it covers.
pub inline fn seen_over(tint: Tint, behind: Color) -> Color {
  claim result == mix(Paint.of(tint.color), Paint.of(behind), tint.clearness, fully_clear).color()
  claim if tint.clearness == 0 { result == tint.color }
  claim if tint.is_clear() { result == behind }

  if tint.clearness == 0 { return tint.color }
  if tint.is_clear() { return behind }
  mix(Paint.of(tint.color), Paint.of(behind), tint.clearness, fully_clear).color()
}

// A mixture of `whole` parts, of which `part` are the second paint.
pub fn mix(first: Paint, second: Paint, part: Int, whole: Int) -> Paint {
  require 0 <= part <= whole, whole > 0

  claim if first == second or part == 0 { result == first }
  claim if part == whole { result == second }

  Paint {
    red: between(first.red, second.red, part, whole),
    green: between(first.green, second.green, part, whole),
    blue: between(first.blue, second.blue, part, whole),
    clearness: between(first.clearness, second.clearness, part, whole),
  }
}

fn between(from: Int, to: Int, part: Int, whole: Int) -> i32 {
  i32(from + (to - from) * part / whole)
}

// Paint that hasn't been mixed shows exactly the color that it was made from.
pub proof fn unmixed_paint_keeps_its_color(color: Color) { claim Paint.of(color).color() == color }
