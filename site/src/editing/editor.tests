import ../drawing/figures { circle, through }

const first = through([(0, 0), (100, 0)])
const second = circle(300, 300, 50)

test "many previews make one step, and a change that came to nothing makes none" {
  var editor = Editor([first])
  editor.select(Selection { line: 0 })
  editor.change_line((edit line, edit _) => line.softness = 0)
  editor.commit()
  expect not editor.can_undo()

  for softness in 1..=30 {
    editor.change_line((edit line, edit _) => line.softness = softness)
  }

  editor.commit()
  editor.undo()
  expect editor.lines == [first] and not editor.can_undo() and editor.selected_line() == first
  editor.redo()
  expect editor.lines[0].softness == 30 and not editor.can_redo()
}

test "undo takes back a change that hasn't been committed, and no more" {
  var editor = Editor([])
  editor.open([first])
  editor.preview([first, second])
  editor.undo()
  expect editor.lines == [first]
}

test "a line that comes back doesn't take over the selection" {
  var editor = Editor([first, second])
  editor.open([second])
  editor.select(Selection { line: 0 })
  editor.undo()
  expect editor.lines == [first, second] and editor.selection is none
}
