// What pressing, dragging and letting go do to the lines.
import ../drawing/bank { line_end }
import ../drawing/curve { Curve }
import ../drawing/line { Knot, Line }
import ../drawing/vector { Vector }
import ./aim { Pointer, handle_under, selection_at, spot_under }
import ./editor { Editor }
import ./pen { Pen }
import ./recolor { Brush }
import ./reshape { add_knot, drag_all_by, drag_by }
import ./sighting { PaintedLayer }
import ./snapping { snapped_to_edge }

// A haul moves the whole of the current layer.
pub type Gesture =
  | sketch(pen: Pen, points: List<Vector>, is_straight: Bool)
  | hold(Grip)
  | haul(Press)

// The selected line, or one of its handles, in the hand. `before` is that line at the press.
pub data Grip { part: Part, before: Line, press: Press }
pub type Part = whole_line | knot(index: Size) | stop(handle: Vector)

// A press that wanders by fewer pixels than this is only a click, and moves nothing.
const slack = 3.0

pub data Press { point: Vector, has_moved: Bool = false }

// How far the pointer has come since the press. There's no answer while it's still only a click.
fn Press.follow(edit self, pointer: Pointer) -> Vector? {
  shift = pointer.point - @point
  if shift.length() > slack * pointer.pixel { @has_moved = true }
  if @has_moved { shift } else { none }
}

// Selects what the pointer is on, and takes hold of it.
pub fn grab(edit editor: Editor, pointer: Pointer) -> Gesture? {
  var part = Part.whole_line
  if handle_under(editor, pointer) is some((point, selection)) {
    part = if selection.knot is some(index) { :knot(index) } else { :stop(point) }
    editor.select(selection)
  } else {
    editor.select(
      spot_under(editor.lines(), pointer).map(spot => selection_at(editor.lines(), spot))
    )
  }

  :hold(Grip { part, before: try editor.selected_line(), press: Press { point: pointer.point } })
}

// Colors the bank that shows at the pointer, and takes hold of that color to slide it along.
pub fn dab(edit editor: Editor, brush: Brush, pointer: Pointer) -> Gesture? {
  spot = try PaintedLayer.of(editor.lines()).spot_in_view(pointer.point)
  editor.select(selection_at(editor.lines(), spot))
  editor.change_line((edit held, edit selection) => {
    reach = 2.0 * pointer.reach() / max(Curve.of(held).length(), 1.0) * F64(line_end)
    is_loop = held.is_loop
    selection.stop =
      brush.dab(edit held.bank(spot.side), spot.place.along, reach.to_int_clamped(), is_loop)
  })

  :hold(Grip {
    part: :stop(pointer.point),
    before: try editor.selected_line(),
    press: Press { point: pointer.point },
  })
}

pub fn Gesture.drag(edit self, edit editor: Editor, pointer: Pointer) {
  match edit self {
    :sketch(pen, points, is_straight) => {
      // Shift makes the stroke a straight line from where it began.
      if pointer.has_shift { points.truncate(1) }
      if points.last() != pointer.point {
        points.push(pointer.point)
        is_straight = pointer.has_shift
      }

      preview_added(edit editor, pen.rough_line(points))
    }
    :hold(grip) => {
      shift = grip.press.follow(pointer) else return
      grip.carry(edit editor, shift, pointer.pixel)
    }
    :haul(press) => {
      shift = press.follow(pointer) else return
      var lines = editor.committed_lines().list()
      drag_all_by(edit lines, whole_units(shift.x), whole_units(shift.y))
      editor.preview(lines)
    }
  }
}

fn whole_units(length: F64) -> Int { length.round().to_int_clamped() }

fn Grip.carry(self, edit editor: Editor, shift: Vector, pixel: F64) {
  editor.change_line((edit held, edit selection) => {
    held = copy @before
    match @part {
      :whole_line => drag_by(edit held, whole_units(shift.x), whole_units(shift.y))
      :knot(index) => {
        knot = @before.knots[index]
        var point = knot.point() + shift
        is_end = not held.is_loop and (index == 0 or index == held.knots.size - 1)
        if is_end { point = snapped_to_edge(point, pixel) }
        held.knots[index] = Knot.at(point, is_corner: knot.is_corner)
      }
      :stop(handle) => {
        along = Curve.of(@before).place_nearest(handle + shift).along
        held.bank(selection.side).stops[selection.stop].along = along
      }
    }
  })
}

pub fn Gesture.finish(self, edit editor: Editor, pointer: Pointer) {
  if self is :sketch(pen, points, is_straight) {
    preview_added(edit editor, pen.finished_line(points, pointer.pixel, is_straight: is_straight))
  }

  editor.commit()
}

fn preview_added(edit editor: Editor, added: Line?) {
  var lines = editor.committed_lines().list()
  if added is some(line) { lines.push(line) }
  editor.preview(lines)
}

// A double click on a line adds a knot there.
pub fn add_knot_under(edit editor: Editor, pointer: Pointer) {
  if handle_under(editor, pointer) is not none { return }
  spot = spot_under(editor.lines(), pointer) else return
  editor.select(selection_at(editor.lines(), spot))
  editor.change_line(
    (edit held, edit selection) => selection.knot = add_knot(edit held, spot.place)
  )
  editor.commit()
}
