// Keeps the canvas up to date with the lines. A rough draft follows every change at once, and the
// finished picture replaces it when the lines have been still for a moment. Both are painted in a
// worker, so the pointer never waits for them.
import browser
import worker
import ../drawing/line { Line, page_height, page_width }
import ../drawing/vector { Vector }
import ../paint/color { Color }
import ../paint/film { Film }
import ../paint/grid { Grid, draft_grid, finished_grid }
import ../paint/picture { Picture, film_of, picture_from, pixel }
import ../paint/thumbnail { thumbnail_of }
import ./studio

// The layers that the canvas was last painted from, and whether that was in full detail.
var shown: List<List<Line>>? = none
var is_detailed = false

live is_current = @shown == studio.showing

pub view Easel() {
  <canvas
    role="img"
    aria-label="The painting"
    aria-busy={not (@is_current and @is_detailed)}
    on.mount={await keep_drafting()}
    id="painting"
  ></canvas>
}

// A draft is never abandoned for a newer one, or a long drag would show none at all.
fn keep_drafting() {
  loop {
    await until not @is_current
    layers = studio.showing
    show(await painted(layers, draft_grid))
    (@shown, @is_detailed) = (layers, false)
  }
}

task finish {
  run while @is_current and not @is_detailed

  await sleep(120ms)
  show(await painted(studio.showing, finished_grid))
  @is_detailed = true
}

// If the worker's script can't be fetched, it's better to keep the page waiting than to not paint.
pub fn painted(layers: List<List<Line>>, detail: Grid) -> Picture {
  var films = List<Film>()
  for lines in layers { films.push(await film_for(lines, detail)) }
  await worker.run(() => picture_from(films, detail)) else picture_from(films, detail)
}

// The films of the layers that are on the page, so that a change to one doesn't repaint the rest.
data KeptFilm { lines: List<Line>, detail: Grid, film: Film }
var kept_films = List<KeptFilm>()

// A layer's small picture is taken from its draft, so it waits for that to be painted.
pub fn thumbnail_for(lines: List<Line>) -> Picture {
  await until @is_current
  thumbnail_of(await film_for(lines, draft_grid), draft_grid)
}

fn film_for(lines: List<Line>, detail: Grid) -> Film {
  if @kept_films.first_where(it => it.detail == detail and it.lines == lines) is some(kept) {
    return kept.film
  }

  film = await worker.run(() => film_of(lines, detail)) else film_of(lines, detail)
  @kept_films.push(KeptFilm { lines, detail, film })
  @kept_films.retain(it => studio.drawing.layers.any(layer => layer.lines == it.lines))
  film
}

// The color that shows at a point of the page. There's none beyond its edges.
pub fn color_shown_at(point: Vector) -> Color? {
  canvas: HTMLCanvasElement = document.element("canvas#painting")
  column = try (point.x / F64(page_width) * F64(canvas.width)).floor().to_int(0, canvas.width - 1)
  row = try (point.y / F64(page_height) * F64(canvas.height)).floor().to_int(0, canvas.height - 1)
  pixel((try canvas.get_context("2d")).get_image_data(column, row, 1, 1).data.list(), 0)
}

fn show(picture: Picture) { put_picture(document.element("canvas#painting"), picture) }

// The canvas takes the picture's size, and the style sheet stretches it to fit.
pub fn put_picture(canvas: HTMLCanvasElement, picture: Picture) {
  canvas.width = picture.width
  canvas.height = picture.height
  pen = canvas.get_context("2d") else return
  pen.put_image_data(
    ImageData(Uint8ClampedArray(picture.bytes), picture.width, picture.height),
    0,
    0,
  )
}
