import ../drawing/bank { Bank, Stop }
import ../drawing/drawing { Drawing }
import ../paint/tint { clear }
import ../testing/colors { blue, red, yellow }
import ../testing/figures { circle, clear_bank, through }

fn selecting(chosen: Line) -> Editor {
  var editor = Editor(Drawing.of([chosen]))
  editor.select(Selection { line: 0 })
  editor
}

test "a new color in the middle of a plain bank leaves both ends as they were" {
  var editor = selecting(through([(0, 0), (100, 0)], right: blue))
  for step in [Change.add_color(:right), :set_tint(Tint { color: yellow })] {
    step.preview(edit editor)
  }

  expect editor.lines()[0].right.stops == [
    Stop { along: 0, color: blue },
    Stop { along: 10_000, color: blue },
    Stop { along: 5000, color: yellow },
  ]
}

test "on a loop, the old color stays a quarter of the way round on either side" {
  var editor = selecting(circle(300, 300, 50, outside: red))
  for step in [Change.add_color(:left), :set_tint(Tint { color: yellow })] {
    step.preview(edit editor)
  }

  expect editor.lines()[0].left.stops == [
    Stop { along: 7500, color: red },
    Stop { along: 2500, color: red },
    Stop { along: 5000, color: yellow },
  ]
}

test "a color that's added where a bank fades to Clear is as thin as the paint there" {
  fading = Bank { stops: [Stop { along: 0, color: blue }, Stop.of(10_000, clear)] }
  var editor = selecting(Line { ..through([(0, 0), (100, 0)]), left: fading })
  Change.add_color(:left).preview(edit editor)
  expect editor.lines()[0].left.stops[2] == Stop { along: 5000, color: blue, clearness: 2048 }
  Change.set_tint(Tint { color: red }).preview(edit editor)
  expect editor.lines()[0].left.stops[2] == Stop { along: 5000, color: red }
}

test "closing a line by hand puts Clear outside too, and swapping its sides makes a window" {
  corner = Line { ..through([(0, 0), (100, 0), (100, 80)], left: red), right: clear_bank }
  var editor = selecting(corner)
  Change.toggle_loop.preview(edit editor)
  expect editor.lines() == [Line { ..corner, is_loop: true, left: clear_bank, right: corner.left }]
  expect editor.selection?.side == :right
  for step in [Change.swap_sides, :nudge(0, 0)] { step.preview(edit editor) }
  expect editor.lines() == [Line { ..corner, is_loop: true }]
}

test "the last color and the last two knots can't be removed" {
  var editor = selecting(through([(0, 0), (100, 0)]))
  editor.select(Selection { line: 0, knot: 1 })
  for step in [Change.remove_color, :remove_knot, :toggle_loop] { step.preview(edit editor) }
  expect editor.drawing == editor.committed
}

type Small = Int where 0 <= it <= 3

type Step =
  | change(Change)
  | pick(line: Small, side: Side, stop: Small, knot: Small?)
  | duplicate
  | delete

test "undo goes back through any edits, and redo goes forward again" (steps: List<Step>) {
  var editor = selecting(circle(300, 300, 50))
  var versions: List<List<Line>> = [editor.lines().list()]
  for step in steps.first_items(100) {
    match step {
      :change(it) => it.preview(edit editor)
      :pick(index, side, stop, knot) =>
        editor.select(Selection { line: index, side, stop, knot: knot.map(it => Size(it)) })
      :duplicate => duplicate_selected(edit editor)
      :delete => delete_selected(edit editor)
    }

    editor.commit()
    if versions.last() != editor.lines().list() { versions.push(editor.lines().list()) }
  }

  for version in reverse versions {
    expect editor.lines() == version
    editor.undo()
  }

  for version in versions {
    expect editor.lines() == version
    editor.redo()
  }
}

test "a new knot goes midway to the next one, round a loop too, or back from a line's end" {
  (is_loop, index, x, y) = each((true, 3, 50, 40), (false, 2, 100, 40))
  var editor = selecting(Line { ..through([(0, 0), (100, 0), (100, 80)]), is_loop })
  editor.select(Selection { line: 0, knot: 2 })
  Change.add_knot.preview(edit editor)
  expect editor.selection?.knot == index and editor.lines()[0].knots[index] == line.Knot { x, y }
}
