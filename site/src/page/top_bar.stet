import icons { Icon }
import uploads
import widgets/menus
import ./controls { IconButton }
import ./files
import ./gallery { Gallery }
import ./help { Help }
import ./studio

pub view TopBar() {
  var shows_gallery = false
  var shows_help = false

  <header>
    <h1><img src="icon.svg" alt=""/><span>"Two Colors to Every Line"</span></h1>
    <IconButton
      label="Undo"
      icon={icons.undo_2}
      disabled={not studio.editor.can_undo()}
      on.click={studio.undo()}
    />
    <IconButton
      label="Redo"
      icon={icons.redo_2}
      disabled={not studio.editor.can_redo()}
      on.click={studio.redo()}
    />
    <button class="ghost" aria-label="New" on.click={@shows_gallery = true}>
      <Icon name={icons.images}/><span class="wide-only">"New"</span>
    </button>
    <uploads.FileButton
      class="ghost"
      aria-label="Open"
      accept=".json,application/json"
      multiple={false}
      on.files={for file in value { files.open_file(file) }}
    >
      <Icon name={icons.folder_open}/>
      <span class="wide-only">"Open"</span>
    </uploads.FileButton>
    <menus.Menu class="ghost" aria-label="Save" aria-busy={files.download_picture.running}>
      view label() {
        <Icon name={icons.download}/>
        <span class="wide-only">"Save"</span>
      }
      <menus.MenuItem on.click={files.download_picture()}>"The picture, as a PNG"</menus.MenuItem>
      <menus.MenuItem on.click={files.download_lines()}>
        "The lines, to open again later"
      </menus.MenuItem>
    </menus.Menu>
    <IconButton
      label="How to paint"
      icon={icons.circle_question_mark}
      on.click={@shows_help = true}
    />
  </header>
  if @shows_help { <Help on.close={@shows_help = false}/> }
  if @shows_gallery { <Gallery on.close={@shows_gallery = false}/> }
}
