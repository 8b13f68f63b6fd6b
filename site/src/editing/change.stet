// What the panel and the keyboard can do to the selected line.
import ../drawing/bank { Along }
import ../drawing/curve { Curve }
import ../drawing/line { Line, Side, Softness }
import ../drawing/vector { Vector }
import ../paint/tint { Tint }
import ./editor { Editor, Selection }
import ./recolor { add_stop, has_clear_only_inside, roomiest_place }
import ./reshape { add_knot, move_all_by, move_by }

pub type Change =
  | set_tint(Tint)
  | slide_color(Along)
  | add_color(Side)
  | remove_color
  | swap_sides
  | set_softness(Softness)
  | toggle_loop
  | toggle_corner
  | add_knot
  | remove_knot
  | nudge(dx: Int, dy: Int)

// A bank keeps at least one color, a line at least two knots, and a loop at least three.
pub fn Change.is_possible(self, editor: Editor) -> Bool {
  (some(selection), some(selected)) = (editor.selection, editor.selected_line()) else return false
  match self {
    :remove_color => selected.bank(selection.side).stops.size > 1
    :toggle_loop => selected.is_loop or selected.knots.size > 2
    :toggle_corner => selection.knot is not none
    :remove_knot =>
      selection.knot is not none and selected.knots.size > (if selected.is_loop { 3 } else { 2 })
    else => true
  }
}

pub fn Change.preview(self, edit editor: Editor) {
  if not @is_possible(editor) { return }
  editor.change_line((edit selected, edit selection) => @apply(edit selected, edit selection))
}

fn Change.apply(self, edit it: Line, edit selection: Selection) {
  match self {
    :set_tint(shade) => it.bank(selection.side).stops[selection.stop].recolor(shade)
    :slide_color(along) => it.bank(selection.side).stops[selection.stop].along = along
    :add_color(side) => {
      (along, is_loop) = (roomiest_place(it.bank(side)), it.is_loop)
      selection = Selection {
        line: selection.line,
        side,
        stop: add_stop(edit it.bank(side), along, is_loop),
      }
    }
    :remove_color => {
      it.bank(selection.side).stops.remove(selection.stop)
      selection.stop = 0
    }
    :swap_sides => swap_sides(edit it, edit selection)
    :set_softness(softness) => it.softness = softness
    :toggle_loop => {
      it.is_loop = not it.is_loop
      if has_clear_only_inside(it) { swap_sides(edit it, edit selection) }
    }
    :toggle_corner => if selection.knot is some(at) {
      it.knots[at].is_corner = not it.knots[at].is_corner
    }
    :add_knot => {
      // It goes after the selected knot, or before it if that's the line's end.
      span = min(selection.knot else 0, it.knots.size - (if it.is_loop { 1 } else { 2 }))
      place = Curve.of(it).middle_of(span)
      selection.knot = add_knot(edit it, place)
    }
    :remove_knot => if selection.knot.take() is some(at) { it.knots.remove(at) }
    :nudge(dx, dy) => match selection.knot {
      some(at) => it.knots[at] = it.knots[at].shifted(Vector { x: F64(dx), y: F64(dy) })
      none => move_by(edit it, dx, dy)
    }
  }
}

fn swap_sides(edit it: Line, edit selection: Selection) {
  (it.left, it.right) = (it.right, it.left)
  selection.side = selection.side.other()
}

pub fn nudge_layer(edit editor: Editor, dx: Int, dy: Int) {
  var lines = editor.lines().list()
  move_all_by(edit lines, dx, dy)
  editor.preview(lines)
}

pub fn delete_selected(edit editor: Editor) {
  selection = editor.selection else return
  var lines = editor.lines().list()
  lines.remove(selection.line)
  editor.replace_lines(lines)
}

// The copy goes a little toward the middle of the page, so that it's never hidden by the original.
pub fn duplicate_selected(edit editor: Editor) {
  var twin = editor.selected_line() else return
  start = twin.knots[0]
  move_by(
    edit twin,
    if start.x < line.page_width / 2 { 30 } else { -30 },
    if start.y < line.page_height / 2 { 30 } else { -30 },
  )
  add_selected(edit editor, twin)
}

pub fn add_selected(edit editor: Editor, added: Line) {
  index = editor.lines().size
  editor.replace_lines(editor.lines() + [added])
  editor.select(Selection { line: index })
}
