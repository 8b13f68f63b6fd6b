// A position or a step on the page, with y pointing down.
pub data Vector { x: F64 = 0.0, y: F64 = 0.0 }
pub Vector is vector

pub fn Vector.dot(self, other: Vector) -> F64 { @x * other.x + @y * other.y }
pub fn Vector.length(self) -> F64 { @dot(self).sqrt() }
pub fn Vector.distance_to(self, other: Vector) -> F64 { (other - self).length() }

// A step of length 1 in the same direction. A step of nothing has no direction, and stays as it is.
pub fn Vector.unit(self) -> Vector {
  if @length() == 0.0 { self } else { self / @length() }
}

// The same step, after a quarter turn to the left.
pub fn Vector.turned_left(self) -> Vector { Vector { x: @y, y: -@x } }

// How far along the way from `start` to `end` this point comes closest, from 0 to 1.
pub fn Vector.share_along(self, start: Vector, end: Vector) -> F64 {
  way = end - start
  if way.length() == 0.0 { return 0.0 }
  ((self - start).dot(way) / way.dot(way)).clamp(0.0, 1.0)
}

// Someone who's walking to the right has the top of the page on their left.
expect Vector { x: 1.0 }.turned_left() == Vector { y: -1.0 }
