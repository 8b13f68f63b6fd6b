// Paints lines without a page, and reads the result.
import ../drawing/line { Line }
import ../paint/color { Color }
import ../paint/grid { Grid, finished_grid }
import ../paint/picture { Picture, film_of, picture_from, pixel }

// The layers go from back to front.
pub fn stacked(layers: [List<Line>], grid: Grid = finished_grid) -> Picture {
  picture_from(layers.map(lines => film_of(lines, grid)), grid)
}

// A painting of one layer.
pub fn picture_of(lines: List<Line>, grid: Grid) -> Picture { stacked([lines], grid) }

pub fn color_in(picture: Picture, column: Int, row: Int) -> Color {
  pixel(picture.bytes, row * picture.width + column)
}
