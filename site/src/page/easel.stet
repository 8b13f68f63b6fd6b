// Keeps the canvas up to date with the lines. A rough draft follows every change at once, and the
// finished picture replaces it when the lines have been still for a moment. Both are painted in a
// worker, so the pointer never waits for them.
import browser
import worker
import ../drawing/line { Line, page_height, page_width }
import ../drawing/vector { Vector }
import ../paint/color { Color }
import ../paint/film { Film }
import ../paint/grid { Grid, draft_grid, finished_grid }
import ../paint/picture { Picture, film_of, picture_from, pixel }
import ./studio

// The lines that the canvas was last painted from, and whether that was in full detail.
var shown: List<Line>? = none
var is_detailed = false

live is_current = @shown == studio.lines

pub view Easel() {
  <canvas
    role="img"
    aria-label="The painting"
    aria-busy={not (@is_current and @is_detailed)}
    on.mount={await keep_drafting()}
    id="painting"
  ></canvas>
}

// A draft is never abandoned for a newer one, or a long drag would show none at all.
fn keep_drafting() {
  loop {
    await until not @is_current
    lines = studio.lines
    show(await painted(lines, draft_grid))
    (@shown, @is_detailed) = (lines, false)
  }
}

task finish {
  run while @is_current and not @is_detailed

  await sleep(120ms)
  show(await painted(studio.lines, finished_grid))
  @is_detailed = true
}

// If the worker's script can't be fetched, it's better to keep the page waiting than to not paint.
pub fn painted(lines: List<Line>, detail: Grid) -> Picture {
  films: List<Film> = [await worker.run(() => film_of(lines, detail)) else film_of(lines, detail)]
  await worker.run(() => picture_from(films, detail)) else picture_from(films, detail)
}

// The color that shows at a point of the page. There's none beyond its edges.
pub fn color_shown_at(point: Vector) -> Color? {
  canvas: HTMLCanvasElement = document.element("canvas#painting")
  column = try (point.x / F64(page_width) * F64(canvas.width)).floor().to_int(0, canvas.width - 1)
  row = try (point.y / F64(page_height) * F64(canvas.height)).floor().to_int(0, canvas.height - 1)
  pixel((try canvas.get_context("2d")).get_image_data(column, row, 1, 1).data.list(), 0)
}

fn show(picture: Picture) { put_picture(document.element("canvas#painting"), picture) }

// The canvas takes the picture's size, and the style sheet stretches it to fit.
pub fn put_picture(canvas: HTMLCanvasElement, picture: Picture) {
  canvas.width = picture.width
  canvas.height = picture.height
  pen = canvas.get_context("2d") else return
  pen.put_image_data(
    ImageData(Uint8ClampedArray(picture.bytes), picture.width, picture.height),
    0,
    0,
  )
}
