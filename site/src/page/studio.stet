// The page's state, and all that changes it.
import storage
import ../drawing/drawing { Drawing }
import ../drawing/line { Side, Softness }
import ../editing/aim { Pointer }
import ../editing/change { Change, add_selected, delete_selected, duplicate_selected, nudge_layer }
import ../editing/editor { Editor, Selection }
import ../editing/gesture { Gesture, Press, add_knot_under, dab, grab }
import ../editing/layering { LayerChange }
import ../editing/pen { Pen }
import ../editing/recolor { Brush }
import ../editing/tool { Tool }
import ../examples/examples { Example }
import ../paint/color { rgb }
import ../paint/tint { Tint }
import ./shelf

// Earlier versions of the page saved here, where a crash could undo the last minute's work.
live saved_before = storage.slot("painting", Example.dunes.drawing())

live saved = storage.slot(
  "painting",
  @saved_before.value,
  area: :unsent,
  on.outside_change: follow_other_tab(),
)

pub var editor = Editor(@saved.value)
pub live drawing = @editor.drawing

// These are the lines that the tools reach, and those of each layer that's in the picture.
pub live lines = @editor.lines().list()
pub live showing = @drawing.showing()

// A drag can still be canceled. Any other change is saved at once, since the event that would
// commit it may never come.
live settled = if @drag is none { @drawing } else { @editor.committed }

// Whatever the page shows is saved, unless it's still in the hand.
tested claim @drag is not none or @saved.has_failed or @saved.value == @drawing

task save {
  restart on @settled

  if @settled != @saved.value { @saved.set(@settled) }
}

// The history starts again, or Undo would erase what was done in the other tab.
fn follow_other_tab() {
  @drag = none
  current = @editor.layer().number
  @editor = Editor(@saved.value)
  @editor.choose_layer(current)
}

pub var tool = Tool.draw
pub var pen = Pen { left: Tint { color: rgb(0xffe9a8) }, right: Tint { color: rgb(0x6b3580) } }
pub var pen_side = Side.left
pub var brush = Brush { tint: Tint { color: rgb(0x13909c) } }

// While this is on, the next press takes a color from the painting, and does nothing else.
pub var is_sampling = false
pub var shows_bare_lines = false

// Only one pointer acts at a time, so a resting palm or a second finger can't disturb a stroke.
pub data Drag { pointer_id: Int, gesture: Gesture }
pub var drag: Drag? = none

pub fn press(id: Int, pointer: Pointer) {
  if @drag?.pointer_id != id and @drag is not none { return }
  finish_changes()
  if @editor.layer().is_hidden { return }
  begun: Gesture? = match @tool {
    :draw => :sketch(@pen, [pointer.point], false)
    :adjust => grab(edit @editor, pointer)
    :recolor => dab(edit @editor, @brush, pointer)
    :move => :haul(Press { point: pointer.point })
  }

  @drag = begun.map(it => Drag { pointer_id: id, gesture: it })
}

pub fn double_click(pointer: Pointer) {
  if @tool == :adjust and @drag is none { add_knot_under(edit @editor, pointer) }
}

pub fn move(id: Int, pointer: Pointer) {
  if edit @drag is some(drag) and drag.pointer_id == id { drag.gesture.drag(edit @editor, pointer) }
}

pub fn release(id: Int, pointer: Pointer) {
  if @drag?.pointer_id != id { return }
  if @drag.take() is some(drag) { drag.gesture.finish(edit @editor, pointer) }
}

pub fn cancel_drag() {
  if @drag.take() is not none { @editor.revert() }
}

// Every command begins with this, so that it never acts on a change that's half made.
fn finish_changes() {
  cancel_drag()
  @is_sampling = false
  @editor.commit()
}

// In the middle of a drag, the drag is all that's taken back.
pub fn undo() {
  was_dragging = @drag is not none
  finish_changes()
  if not was_dragging { @editor.undo() }
}

// Cancels what's under way. If nothing is, it lets go of the selection.
pub fn back_out() {
  if @drag is none and not @is_sampling { select(none) } else { finish_changes() }
}

pub fn redo() {
  finish_changes()
  @editor.redo()
}

pub fn open(opened: Drawing) {
  finish_changes()
  shelf.keep(@drawing)
  @editor.open(opened)

  // The other tools have nothing to work on in a blank page.
  if opened.line_count() == 0 { @tool = :draw }
}

pub fn select(selection: Selection?) {
  finish_changes()
  @editor.select(selection)
}

// A slider previews each value that it passes, and commits when it's let go.
pub fn preview(step: Change) {
  cancel_drag()
  step.preview(edit @editor)
}

pub fn nudge(dx: Int, dy: Int) {
  cancel_drag()
  if @tool == :move { nudge_layer(edit @editor, dx, dy) } else { preview(:nudge(dx, dy)) }
}

pub fn commit() {
  if @drag is none { @editor.commit() }
}

pub fn make(step: Change) {
  finish_changes()
  preview(step)
  commit()
}

pub fn insert_line() {
  choose_tool(:adjust)
  add_selected(edit @editor, @pen.plain_line())
}

pub fn delete_line() {
  finish_changes()
  delete_selected(edit @editor)
}

pub fn duplicate_line() {
  finish_changes()
  duplicate_selected(edit @editor)
}

pub fn choose_layer(number: Int) {
  finish_changes()
  @editor.choose_layer(number)
}

pub fn change_layers(step: LayerChange) {
  finish_changes()
  if step == :add and step.is_possible(@editor) { @pen.ready_for_new_layer() }
  step.make(edit @editor)
}

pub fn choose_tool(chosen: Tool) {
  finish_changes()
  @tool = chosen
  if chosen != :adjust { @editor.select(none) }
}

// The palette's color goes to whatever the tool in hand has chosen.
pub fn try_tint(tint: Tint) {
  @is_sampling = false
  match @tool {
    :draw => @pen.tint(@pen_side) = tint
    :adjust => preview(:set_tint(tint))
    :recolor => @brush.tint = tint
    :move => {}
  }
}

pub fn choose_tint(tint: Tint) {
  try_tint(tint)
  commit()
}

pub fn toggle_sampling() {
  @is_sampling = not @is_sampling
  @shows_bare_lines = false
}

pub fn toggle_bare_lines() {
  @shows_bare_lines = not @shows_bare_lines
  @is_sampling = false
}

pub fn set_brush_cover(is_whole_side: Bool) { @brush.covers_whole_side = is_whole_side }
pub fn choose_pen_side(side: Side) { @pen_side = side }
pub fn set_pen_softness(softness: Softness) { @pen.softness = softness }
pub fn swap_pen_colors() { (@pen.left, @pen.right) = (@pen.right, @pen.left) }
