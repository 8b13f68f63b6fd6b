import icons { Icon }
import ../examples/examples { Example }
import ./controls { IconButton }
import ./studio

pub view TopBar() {
  <header>
    <h1><img src="icon.svg" alt=""/><span>"Two Colors to Every Line"</span></h1>
    <IconButton
      label="Undo"
      icon={icons.undo_2}
      disabled={not studio.editor.can_undo()}
      on.click={studio.undo()}
    />
    <IconButton
      label="Redo"
      icon={icons.redo_2}
      disabled={not studio.editor.can_redo()}
      on.click={studio.redo()}
    />
    <button on.click={studio.open([])}>"Blank page"</button>
    for example in Example.all {
      <button on.click={studio.open(example.lines())}>{example.title}</button>
    }
  </header>
}
