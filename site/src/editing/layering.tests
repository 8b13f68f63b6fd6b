import ../drawing/line { Line }
import ../testing/figures { circle, layered }
import ./editor { Selection }

fn numbers(editor: Editor) -> List<Int> { editor.drawing.layers.map(layer => Int(layer.number)) }

fn three_layers() -> Editor {
  Editor(layered([1, 2, 3].map(it => [circle(300, 300, 10 * it)].list())))
}

test "a new layer is empty and current, and goes just in front of the one that was current" {
  var editor = three_layers()
  editor.choose_layer(1)
  LayerChange.add.make(edit editor)
  expect numbers(editor) == [1, 4, 2, 3] and editor.layer() == Layer { number: 4 }
  editor.undo()
  expect numbers(editor) == [1, 2, 3] and editor.layer().number == 1
}

test "a layer stays current as it moves, and stops at the front or the back" {
  var editor = three_layers()
  for (places, order) in [(1, [1, 2, 3]), (-1, [1, 3, 2]), (-1, [3, 1, 2]), (-1, [3, 1, 2])] {
    step_forward(editor, places).make(edit editor)
    expect numbers(editor) == order and editor.layer().number == 3
  }
}

test "the layer behind takes over from one that's deleted, until Undo brings that back" {
  var editor = three_layers()
  (deleted, heir) = each((1, 2), (2, 1), (3, 2))
  editor.choose_layer(deleted)
  LayerChange.delete.make(edit editor)
  expect editor.layer().number == heir and not numbers(editor).has(deleted)
  editor.undo()
  expect editor.layer().number == deleted and editor.drawing == three_layers().drawing
}

test "a line that's sent to another layer leaves this one, and nothing stays selected" {
  (small, large) = (circle(300, 300, 10), circle(300, 300, 20))
  var editor = Editor(layered([[], [small, large]]))
  for number in [2, 3, 1] { LayerChange.send_line(number).make(edit editor) }
  editor.select(Selection { line: 0 })
  for number in [2, 3] { LayerChange.send_line(number).make(edit editor) }
  expect not editor.can_undo()
  LayerChange.send_line(1).make(edit editor)
  expect editor.drawing == layered([[small], [large]])
  expect editor.depth == 1 and editor.selection is none
}

test "there are never more than eight layers, or fewer than one" {
  var editor = three_layers()
  for _ in 0..9 { LayerChange.add.make(edit editor) }
  expect numbers(editor) == [1, 2, 3, 4, 5, 6, 7, 8]
  for _ in 0..9 { LayerChange.delete.make(edit editor) }
  expect numbers(editor) == [1]
}

type Place = Int where -1 <= it <= 8
type Step = change(LayerChange) | move(LayerNumber, Place) | choose(LayerNumber) | draw | select

fn all_lines(drawing: Drawing) -> List<Line> {
  drawing.layers.flat_map(layer => layer.lines).sorted()
}

test "each change is one step to undo, and only deleting a layer loses a line" (steps: List<Step>) {
  var editor = three_layers()
  var versions: List<Drawing> = [editor.drawing]
  for step in steps.first_items(100) {
    before = copy editor.drawing
    match step {
      :change(it) => it.make(edit editor)
      :move(number, depth) => LayerChange.move(number, depth).make(edit editor)
      :choose(number) => editor.choose_layer(number)
      :draw => editor.replace_lines(editor.lines() + [circle(500, 500, versions.size)])
      :select => editor.select(Selection { line: 0 })
    }

    if step is not :change(:delete) | :draw {
      expect all_lines(editor.drawing) == all_lines(before)
    }

    if editor.drawing != before { versions.push(editor.drawing) }
  }

  for version in reverse versions {
    expect editor.drawing == version
    editor.undo()
  }

  for version in versions {
    expect editor.drawing == version
    editor.redo()
  }
}
