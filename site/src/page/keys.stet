// The keyboard's shortcuts.
import browser
import widgets/shortcuts { Command }
import ../editing/editor { Selection }
import ../editing/layering { step_forward }
import ../editing/tool { Tool }
import ./studio

pub type Shortcut =
  | use_tool(Tool)
  | swap
  | bare_lines
  | insert_line
  | next_line
  | previous_line
  | next_point
  | previous_point
  | insert_point
  | choose_layer(step: Int)
  | move_layer(places: Int)
  | add_layer
  | toggle_layer
  | duplicate
  | delete
  | undo
  | redo
  | cancel

pub const commands: List<Command<Shortcut>> = [
  Command { id: :use_tool(:draw), label: "Draw", keys: "d" },
  Command { id: :use_tool(:adjust), label: "Adjust", keys: "a" },
  Command { id: :use_tool(:recolor), label: "Recolor", keys: "r" },
  Command { id: :use_tool(:move), label: "Move the whole layer", keys: "m" },
  Command { id: :swap, label: "Swap left and right", keys: "x" },
  Command { id: :bare_lines, label: "Show just the lines", keys: "l" },
  Command { id: :insert_line, label: "Insert a line", keys: "i" },
  Command { id: :next_line, label: "Select the next line", keys: "n" },
  Command { id: :previous_line, label: "Select the line before", keys: "p" },
  Command { id: :next_point, label: "Select the next point", keys: "." },
  Command { id: :previous_point, label: "Select the point before", keys: "," },
  Command { id: :insert_point, label: "Insert a point", keys: "shift+i" },
  Command { id: :duplicate, label: "Duplicate the line", keys: "mod+d" },
  Command { id: :delete, label: "Delete the point or line", keys: "backspace" },
  Command { id: :add_layer, label: "Add a layer", keys: "shift+l" },
  Command { id: :choose_layer(1), label: "Choose the layer in front", keys: "f" },
  Command { id: :choose_layer(-1), label: "Choose the layer behind", keys: "b" },
  Command { id: :move_layer(1), label: "Move the layer forward", keys: "shift+f" },
  Command { id: :move_layer(-1), label: "Move the layer back", keys: "shift+b" },
  Command { id: :toggle_layer, label: "Hide or show the layer", keys: "h" },
  Command { id: :undo, label: "Undo", keys: "mod+z" },
  Command { id: :redo, label: "Redo", keys: "mod+shift+z" },
  Command { id: :cancel, label: "Cancel, or deselect", keys: "escape" },
]

// These work too, for those who expect them, but would only clutter the help.
const synonyms: List<Command<Shortcut>> = [
  Command { id: :delete, label: "Delete", keys: "delete" },
  Command { id: :redo, label: "Redo", keys: "mod+y" },
]

var listener = shortcuts.Listener()

// An open menu or dialog has the keyboard to itself, wherever the focus is. So does a layer
// that has been lifted by its handle.
fn is_covered() -> Bool {
  document.query_selector("[role=menu], dialog[open], .sortable-handle[aria-pressed=true]:focus")
    is not none
}

pub fn press(event: KeyEvent) {
  if is_covered() { return }
  if studio.tool == :move { nudge(event) }
  shortcut = @listener.press(event, commands + synonyms) else return
  match shortcut {
    :use_tool(chosen) => studio.choose_tool(chosen)
    :swap => if studio.tool == :draw { studio.swap_pen_colors() } else { studio.make(:swap_sides) }
    :bare_lines => studio.toggle_bare_lines()
    :insert_line => {
      studio.insert_line()
      Window.focus("surface")
    }
    :next_line => select_neighbor(1)
    :previous_line => select_neighbor(-1)
    :next_point => if studio.tool == :adjust { select_point(1) }
    :previous_point => if studio.tool == :adjust { select_point(-1) }
    :insert_point => if studio.tool == :adjust {
      studio.make(:add_knot)
      Window.focus("surface")
    }
    :duplicate => if studio.tool == :adjust { studio.duplicate_line() }
    :delete => if studio.tool == :adjust { delete() }
    :add_layer => studio.change_layers(:add)
    :choose_layer(step) => if studio.drawing.layers.get(studio.editor.depth + step) is some(layer) {
      studio.choose_layer(layer.number)
    }
    :move_layer(places) => studio.change_layers(step_forward(studio.editor, places))
    :toggle_layer => studio.change_layers(:toggle_hidden(studio.editor.layer().number))
    :undo => studio.undo()
    :redo => studio.redo()
    :cancel => studio.back_out()
  }
}

fn select_neighbor(step: Int) {
  studio.choose_tool(:adjust)
  if studio.lines.is_empty() { return }
  wanted = studio.editor.selection.map(selection => selection.line + step) else min(step, 0)
  studio.select(Selection { line: wanted.floor_mod(studio.lines.size) })
  Window.focus("surface")
}

// Going past either end selects the whole line again.
fn select_point(step: Int) {
  selection = studio.editor.selection else return
  count = studio.lines[selection.line].knots.size
  wanted = ((selection.knot else count) + step).floor_mod(count + 1)
  studio.select(Selection { ..selection, knot: if wanted < count { wanted } else { none } })
  Window.focus("surface")
}

fn delete() {
  if studio.editor.selection?.knot is none {
    studio.delete_line()
  } else {
    studio.make(:remove_knot)
  }
}

// The arrows only nudge a line or a point while the painting has the focus, since sliders need them
// too. Move has no sliders, so there they work from anywhere.
// A key that's held down makes one step of the history, which is committed when it's let go.
pub fn nudge(event: KeyEvent) {
  distance = if event.shift { 10 } else { 1 }
  (dx, dy) = match event.key {
    "ArrowLeft" => (-distance, 0)
    "ArrowRight" => (distance, 0)
    "ArrowUp" => (0, -distance)
    "ArrowDown" => (0, distance)
    else => return
  }

  if event.alt or event.meta or is_covered() { return }
  event.prevent_default()
  studio.nudge(dx, dy)
}
