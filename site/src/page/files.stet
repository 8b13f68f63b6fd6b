// Gets paintings into and out of the page.
import browser
import json
import widgets/dialog
import widgets/toasts
import ../drawing/drawing { Drawing }
import ../paint/grid { finished_grid }
import ./easel { painted, put_picture }
import ./studio

// This paints its own picture, since the one on the page may still be a draft.
pub action download_picture() {
  skip if running

  picture = await painted(studio.showing, finished_grid)
  canvas = document.create_element("canvas")
  put_picture(canvas, picture)
  match await canvas.blob("image/png") {
    some(png) => Files.download(File([png], "painting.png", type: "image/png"))
    none => toasts.show("The browser couldn't make the picture.", kind: :error)
  }
}

pub fn download_lines() {
  text = json.encode(studio.drawing)
  Files.download(File([text], "painting.json", type: "application/json"))
}

pub action open_file(file: File) {
  restart if running

  text = await Files.read_text(file) else ""
  opened = Drawing.from_file(text)
    else return toasts.show("That file isn't a painting from this page.", kind: :error)

  // It isn't refused, since it may be someone's only copy of what they drew here.
  is_wanted = not opened.is_very_large()
    or await dialog.confirm(
      "Open this very large painting?",
      detail: "The page may be slow, or stop responding for a while.",
      accept: "Open it",
    )
  if is_wanted { studio.open(opened) }
}
