// A small picture of one layer, which is see-through wherever the layer is Clear.
import ./film { Film }
import ./grid { Grid, Square }
import ./picture { Picture }

// It takes one pixel from each square of this many by this many.
const stride = 3

pub fn thumbnail_of(film: Film, grid: Grid) -> Picture {
  (width, height) = (grid.columns() / stride, grid.rows() / stride)
  var bytes = List<u8>()
  for row in 0..height {
    for column in 0..width {
      tint =
        film.at(grid.index_of(Square { column: column * stride + 1, row: row * stride + 1 })).own
      bytes.extend([tint.color.red, tint.color.green, tint.color.blue, tint.alpha()])
    }
  }

  Picture { width, height, bytes }
}
