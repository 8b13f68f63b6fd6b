// What can be done to the layers. Each change is one step of the history.
import ../drawing/drawing { Drawing, Layer, LayerNumber, most_layers }
import ./editor { Editor }

pub type LayerChange =
  | add
  | delete
  | move(number: LayerNumber, depth: Int)
  | toggle_hidden(number: LayerNumber)
  | send_line(number: LayerNumber)

// Moves the current layer forward by so many places.
pub fn step_forward(editor: Editor, places: Int) -> LayerChange {
  :move(editor.layer().number, editor.depth + places)
}

pub fn LayerChange.is_possible(self, editor: Editor) -> Bool {
  count = editor.drawing.layers.size
  match self {
    :add => count < most_layers
    :delete => count > 1
    :move(number, depth) => editor.drawing.depth_of(number) is not none and 0 <= depth < count
    :toggle_hidden(number) => editor.drawing.depth_of(number) is not none
    :send_line(number) => editor.selection is not none
      and editor.drawing.depth_of(number) is some(depth)
      and depth != editor.depth
  }
}

pub fn LayerChange.make(self, edit editor: Editor) {
  if not @is_possible(editor) { return }
  var layers = copy editor.drawing.layers
  match self {
    :add => layers.insert(editor.depth + 1, Layer { number: unused_number(editor.drawing) })
    :delete => layers.remove(editor.depth)
    :move(number, depth) => {
      moved = layers.remove(known_depth(editor.drawing, number))
      layers.insert(depth, moved)
    }
    :toggle_hidden(number) => {
      edit layer = layers[known_depth(editor.drawing, number)]
      layer.is_hidden = not layer.is_hidden
    }
    :send_line(number) => if editor.selection is some(selection) {
      sent = layers[editor.depth].lines.remove(selection.line)
      layers[known_depth(editor.drawing, number)].lines.push(sent)
    }
  }

  editor.rearrange(Drawing { layers })
}

fn known_depth(drawing: Drawing, number: LayerNumber) -> Size {
  drawing.depth_of(number) else panic("the change is possible")
}

fn unused_number(drawing: Drawing) -> LayerNumber {
  for number in 1..=most_layers {
    if drawing.depth_of(number) is none { return number }
  }

  panic("there's room for another layer")
}
