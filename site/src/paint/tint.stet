// A color that may have been thinned with Clear.
import ./color { Color, rgb }

// How much of what's behind shows through. The steps are finer than a screen's levels, or a shadow
// would have bands.
pub const fully_clear = 4096
pub type Clearness = u16 where it <= fully_clear

pub data Tint { color: Color, clearness: Clearness = 0 }
pub Tint is Ordered

// Clear's color never shows.
pub const clear = Tint { color: rgb(0), clearness: fully_clear }

pub fn Tint.is_clear(self) -> Bool { @clearness == fully_clear }

// How much of what's behind it hides, from 0 to 1.
pub fn Tint.opacity(self) -> F64 { 1.0 - F64(@clearness) / F64(fully_clear) }

// The same, from 0 to 255, as the browser takes it.
pub fn Tint.alpha(self) -> u8 { u8((@opacity() * 255.0).round().to_int_clamped(0, 255)) }

pub fn Tint.name(self) -> Text {
  if @is_clear() { return "Clear" }
  if @clearness == 0 { @color.hex() } else { "Thin {@color.hex()}" }
}
