// An end that's close to the page's edge goes all the way to it, since a small gap would let paint
// through. `pixel` is the size of one of the screen's pixels, in page units.
import ../drawing/line { page_height, page_width }
import ../drawing/vector { Vector }

// This is in pixels of the screen.
const edge_reach = 12.0

pub fn snapped_to_edge(point: Vector, pixel: F64) -> Vector {
  reach = edge_reach * pixel
  Vector {
    x: snapped(point.x, F64(page_width), reach),
    y: snapped(point.y, F64(page_height), reach),
  }
}

fn snapped(value: F64, far_edge: F64, reach: F64) -> F64 {
  if 0.0 < value < reach { return 0.0 }
  if far_edge - reach < value < far_edge { far_edge } else { value }
}
