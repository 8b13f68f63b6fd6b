// Gets paintings into and out of the page.
import browser
import json
import widgets/toasts
import ../drawing/drawing { Drawing }
import ../paint/grid { finished_grid }
import ./easel { painted, put_picture }
import ./studio

// This paints its own picture, since the one on the page may still be a draft.
pub action download_picture() {
  skip if running

  picture = await painted(studio.lines, finished_grid)
  canvas = document.create_element("canvas")
  put_picture(canvas, picture)
  match await canvas.blob("image/png") {
    some(png) => Files.download(File([png], "painting.png", type: "image/png"))
    none => toasts.show("The browser couldn't make the picture.", kind: :error)
  }
}

pub fn download_lines() {
  text = json.encode(Drawing { lines: studio.lines })
  Files.download(File([text], "painting.json", type: "application/json"))
}

pub action open_file(file: File) {
  restart if running

  text = await Files.read_text(file) else ""
  opened = Drawing.from_file(text) catch problem {
    return toasts.show(problem.message, kind: :error)
  }

  studio.open(opened.lines)
}
