// Offers a blank page or an example to start from.
import browser
import widgets/dialog
import ../drawing/line { Line }
import ../examples/examples { Example }
import ../paint/grid { Grid }
import ./controls { DialogHeader }
import ./easel { painted, put_picture }
import ./studio

const thumbnail_grid = Grid { cell_size: 3200 }

pub view Gallery(on.close) {
  <dialog.Dialog class="gallery" aria-label="New painting" on.close={on.close()}>
    <DialogHeader title="New painting" on.close={on.close()}/>
    <div class="tiles">
      <Tile title="Blank page" lines={[]} autofocus on.open={on.close()}/>
      for example in Example.all {
        <Tile title={example.title} lines={example.lines()} on.open={on.close()}/>
      }
    </div>
    <p class="muted">"This replaces what's on the page. Undo brings it back."</p>
  </dialog.Dialog>
}

view Tile(title: Text, lines: List<Line>, on.open, ...button) {
  fn open() {
    studio.open(lines)
    on.open()
  }

  <button class="plain tile" aria-label={title} on.click={open()} ...>
    <canvas on.mount={put_picture(element, await painted(lines, thumbnail_grid))}></canvas>
    <strong>{title}</strong>
    <small>
      if lines.is_empty() { "All yours" } else { {lines.size.with_noun("line", "lines")} }
    </small>
  </button>
}
