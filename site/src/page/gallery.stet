// Offers a blank page, an example or an earlier painting to start from.
import browser
import icons
import widgets/dialog
import ../drawing/drawing { Drawing }
import ../examples/examples { Example }
import ../paint/grid { draft_grid }
import ./controls { DialogHeader, IconButton }
import ./easel { painted, put_picture }
import ./shelf
import ./studio

pub view Gallery(on.close) {
  <dialog.Dialog class="gallery" aria-label="New painting" on.close={on.close()}>
    <DialogHeader title="New painting" on.close={on.close()}/>
    <div class="tiles">
      <Tile title="Blank page" drawing={Drawing.of([])} autofocus on.open={on.close()}/>
      for example in Example.all {
        <Tile title={example.title} drawing={example.drawing()} on.open={on.close()}/>
      }
    </div>
    <p class="muted">"This replaces what's on the page. A painting of your own is kept here."</p>
    if not shelf.paintings.is_empty() {
      <h3>"Your earlier paintings"</h3>
    }
    <div class="tiles" tabindex="-1">
      for index, kept in shelf.paintings {
        <div class="kept">
          <Tile title="Painting {index + 1}" drawing={kept.drawing} on.open={on.close()}/>
          <IconButton
            label="Discard painting {index + 1}"
            icon={icons.trash_2}
            class="small"
            on.click={shelf.discard(kept.id)}
          />
        </div>
      }
    </div>
  </dialog.Dialog>
}

view Tile(title: Text, drawing: Drawing, on.open, ...button) {
  fn open() {
    studio.open(drawing)
    on.open()
  }

  <button class="plain tile" aria-label={title} on.click={open()} ...>
    <canvas on.mount={put_picture(element, await painted(drawing.showing(), draft_grid))}></canvas>
    <strong>{title}</strong>
    <small>
      count = drawing.line_count()
      if count == 0 { "All yours" } else { {count.with_noun("line", "lines")} }
      if drawing.layers.size > 1 { " in {drawing.layers.size} layers" }
    </small>
  </button>
}
