import ../testing/figures { circle, layered, through }

const first = through([(0, 0), (100, 0)])
const second = circle(300, 300, 50)

test "many previews make one step, and a change that came to nothing makes none" {
  var editor = Editor(Drawing.of([first]))
  editor.select(Selection { line: 0 })
  editor.change_line((edit line, edit _) => line.softness = 0)
  editor.commit()
  expect not editor.can_undo()

  for softness in 1..=30 {
    editor.change_line((edit line, edit _) => line.softness = softness)
  }

  editor.commit()
  editor.undo()
  expect editor.lines() == [first] and not editor.can_undo() and editor.selected_line() == first
  editor.redo()
  expect editor.lines()[0].softness == 30 and not editor.can_redo()
}

test "undo takes back a change that hasn't been committed, and no more" {
  var editor = Editor(Drawing.of([]))
  editor.replace_lines([first])
  editor.preview([first, second])
  editor.undo()
  expect editor.lines() == [first]
}

test "a line that comes back doesn't take over the selection" {
  var editor = Editor(Drawing.of([first, second]))
  editor.replace_lines([second])
  editor.select(Selection { line: 0 })
  editor.undo()
  expect editor.lines() == [first, second] and editor.selection is none
}

test "only the current layer changes, and choosing another lets go of the selection" {
  var editor = Editor(layered([[first], [second]]))
  editor.select(Selection { line: 0 })
  expect editor.selected_line() == second
  editor.choose_layer(1)
  expect editor.selection is none
  editor.replace_lines([first, first])
  expect editor.drawing == layered([[first, first], [second]])
}

test "nothing in a hidden layer can be selected or changed" {
  hidden = Drawing { layers: [Layer { number: 1, lines: [first], is_hidden: true }] }
  var editor = Editor(hidden)
  editor.select(Selection { line: 0 })
  expect editor.selection is none and editor.lines().is_empty()
  editor.replace_lines([second])
  expect editor.drawing == hidden and not editor.can_undo()
}
