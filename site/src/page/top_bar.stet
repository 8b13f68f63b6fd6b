import icons { Icon }
import ./controls { IconButton }
import ./gallery { Gallery }
import ./studio

pub view TopBar() {
  var shows_gallery = false

  <header>
    <h1><img src="icon.svg" alt=""/><span>"Two Colors to Every Line"</span></h1>
    <IconButton
      label="Undo"
      icon={icons.undo_2}
      disabled={not studio.editor.can_undo()}
      on.click={studio.undo()}
    />
    <IconButton
      label="Redo"
      icon={icons.redo_2}
      disabled={not studio.editor.can_redo()}
      on.click={studio.redo()}
    />
    <button class="ghost" aria-label="New" on.click={@shows_gallery = true}>
      <Icon name={icons.images}/><span class="wide-only">"New"</span>
    </button>
  </header>
  if @shows_gallery { <Gallery on.close={@shows_gallery = false}/> }
}
