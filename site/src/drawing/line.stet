// The lines that a painting is made from. All lengths are in page units.
import json { Json }
import ./bank { Bank }
import ./vector { Vector }

pub const page_width = 1200
pub const page_height = 800

// A line may hang off the page, by as much as the page is wide.
pub const least_coordinate = -page_width
pub const greatest_coordinate = 2 * page_width
pub type Coordinate = Int where least_coordinate <= it <= greatest_coordinate

// A point that a line passes through. It bends smoothly there, unless the knot is a corner.
pub data Knot { x: Coordinate, y: Coordinate, is_corner: Bool = false }
pub Knot is Ordered
pub Knot is Json

pub fn Knot.at(point: Vector, is_corner: Bool = false) -> Knot {
  Knot { x: nearest_coordinate(point.x), y: nearest_coordinate(point.y), is_corner }
}

fn nearest_coordinate(value: F64) -> Coordinate {
  value.round().to_int_clamped(least_coordinate, greatest_coordinate)
}

pub fn Knot.point(self) -> Vector { Vector { x: F64(@x), y: F64(@y) } }

pub fn Knot.shifted(self, shift: Vector) -> Knot {
  Knot.at(@point() + shift, is_corner: @is_corner)
}

// A line is hard at 0. Otherwise its two colors blend across it, and more so the softer it is.
pub const softest = 100
pub type Softness = Int where 0 <= it <= softest

// Left and right are as someone sees them who walks from the first knot to the last.
pub type Side = left | right

pub fn Side.other(self) -> Side {
  if self == :left { :right } else { :left }
}

pub data Line {
  knots: List<Knot>,
  is_loop: Bool = false,
  left: Bank,
  right: Bank,
  softness: Softness = 0,
} where knots.size >= 2

pub Line is Ordered
pub Line is Json

// The knot where a line stops. A loop stops where it began.
pub spec fn Line.last_knot(self) -> Knot {
  @knots[if @is_loop { 0 } else { @knots.size - 1 }]
}

pub fn Line.bank(self, side: Side) -> edit Bank {
  if side == :left { @left } else { @right }
}
