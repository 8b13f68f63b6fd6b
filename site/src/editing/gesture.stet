// What pressing, dragging and letting go do to the lines.
import ../drawing/line { Line }
import ../drawing/vector { Vector }
import ./editor { Editor }
import ./pen { Pen }

// `pixel` is the size of one of the screen's pixels, in page units.
pub data Pointer { point: Vector, pixel: F64, is_finger: Bool = false, has_shift: Bool = false }

pub type Gesture = sketch(pen: Pen, points: List<Vector>)

pub fn Gesture.drag(edit self, edit editor: Editor, pointer: Pointer) {
  match edit self {
    :sketch(pen, points) => {
      // Shift makes the stroke a straight line from where it began.
      if pointer.has_shift { points.truncate(1) }
      if points.last() != pointer.point { points.push(pointer.point) }
      preview_added(edit editor, pen.rough_line(points))
    }
  }
}

pub fn Gesture.finish(self, edit editor: Editor, pointer: Pointer) {
  if self is :sketch(pen, points) {
    preview_added(edit editor, pen.finished_line(points, pointer.pixel))
  }

  editor.commit()
}

fn preview_added(edit editor: Editor, added: Line?) {
  var lines = copy editor.committed
  if added is some(line) { lines.push(line) }
  editor.preview(lines)
}
