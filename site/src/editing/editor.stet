// The drawing, its history, and what's selected. A change is first previewed, as often as the
// pointer moves, and is then either committed as one step of the history or reverted.
import extra/undo
import ../drawing/drawing { Drawing, Layer }
import ../drawing/line { Line, Side }

// A line of the current layer, and the one of its colors that the palette changes. A knot may be
// selected as well.
pub data Selection { line: Size, side: Side = :left, stop: Size = 0, knot: Size? = none }

fn Selection.fits(self, lines: [Line]) -> Bool {
  claim result
    == (@line < lines.size
      and @stop < (if @side == :left { lines[@line].left } else { lines[@line].right }).stops.size
      and if @knot is some(at) { at < lines[@line].knots.size })

  line = lines.get(@line) else return false
  @stop < line.bank(@side).stops.size and (@knot else 0) < line.knots.size
}

// `depth` is the current layer's place, counting from the back.
pub type Editor {
  pub readonly drawing: Drawing,
  pub readonly committed: Drawing,
  pub readonly depth: Size,
  pub readonly selection: Selection? = none,
  history: undo.History<Drawing> = undo.History.new(max_steps: 200),
}
  claim @depth < @drawing.layers.size == @committed.layers.size
  // Nothing is ever selected that isn't there, or that's hidden.
  claim if @selection is some(chosen) { chosen.fits(lines_in_reach(@drawing.layers[@depth])) }

fn lines_in_reach(layer: Layer) -> [Line] {
  if layer.is_hidden { [] } else { layer.lines }
}

pub fn Editor.new(drawing: Drawing) -> Editor {
  Editor { drawing, committed: drawing, depth: drawing.layers.size - 1 }
}

pub fn Editor.layer(self) -> read Layer { @drawing.layers[@depth] }

// The lines that can be worked on, which are the current layer's, unless it's hidden.
pub fn Editor.lines(self) -> [Line] { lines_in_reach(@drawing.layers[@depth]) }
pub fn Editor.committed_lines(self) -> [Line] { lines_in_reach(@committed.layers[@depth]) }

pub fn Editor.selected_line(self) -> Line? { @lines()[(try @selection).line] }

pub fn Editor.select(edit self, wanted: Selection?) {
  @selection = if wanted is some(chosen) and chosen.fits(@lines()) { chosen } else { none }
}

pub fn Editor.choose_layer(edit self, number: Int) {
  depth = @drawing.depth_of(number) else return
  if depth != @depth { @selection = none }
  @depth = depth
}

// Every tool changes lines through this. The selection stays if what it points to is still there.
pub fn Editor.preview(edit self, take lines: List<Line>) {
  claim @committed == old @committed and @depth == old @depth

  // Only the current layer's lines change, and nothing does while it's hidden.
  spec before = old @drawing.layers[@depth]
  claim @drawing.layers == (old @drawing).layers.with_item_at(
    @depth,
    if before.is_hidden { before } else { Layer { ..before, lines } },
  )

  if @layer().is_hidden { return }
  selection = @selection.take()
  @drawing.layers[@depth].lines = lines
  @select(selection)
}

// Previews a change to the selected line. It can move the selection within that line too.
pub fn Editor.change_line(edit self, change: fn(edit Line, edit Selection)) {
  var selection = @selection else return
  var lines = @lines().list()
  index = selection.line
  change(edit lines[index], edit selection)
  @preview(lines)
  @select(selection)
}

// A change that came to nothing takes no step of the history.
pub fn Editor.commit(edit self) {
  claim @drawing == old @drawing and @committed == @drawing

  if @drawing != @committed { @history.record(replace(edit @committed, copy @drawing)) }
}

pub fn Editor.revert(edit self) {
  claim @drawing == old @committed and @committed == @drawing

  selection = @selection.take()
  @drawing = copy @committed
  @select(selection)
}

pub fn Editor.can_undo(self) -> Bool { @history.can_undo() or @drawing != @committed }
pub fn Editor.can_redo(self) -> Bool { @history.can_redo() and @drawing == @committed }

pub fn Editor.undo(edit self) {
  @commit()
  var step = copy @committed
  if @history.undo(edit step) { @turn_to(step) }
}

pub fn Editor.redo(edit self) {
  @commit()
  var step = copy @committed
  if @history.redo(edit step) { @turn_to(step) }
}

// A layer that's new becomes current. If the current one has gone, the one behind it takes over.
fn Editor.turn_to(edit self, take next: Drawing) {
  claim @drawing == next and @committed == next

  depth = next.layers.find_last_where(layer => @drawing.depth_of(layer.number) is none)
    else next.depth_of(@layer().number)
    else (@depth - 1).clamp(0, next.layers.size - 1)

  // If a line has come or gone, the selection's index may now mean another line.
  keeps_its_lines = next.layers[depth].number == @layer().number
    and next.layers[depth].lines.size == @layer().lines.size
  selection = @selection.take()
  (@committed, @drawing, @depth) = (copy next, next, depth)
  if keeps_its_lines { @select(selection) }
}

// Replaces the current layer's lines, as one step that can be undone.
pub fn Editor.replace_lines(edit self, take lines: List<Line>) {
  @commit()
  @selection = none
  @preview(lines)
  @commit()
}

// Makes a change to the layers, as one step that can be undone.
pub fn Editor.rearrange(edit self, take next: Drawing) {
  claim @drawing == next and @committed == next

  @commit()
  if next != @drawing { @history.record(copy @drawing) }
  @turn_to(next)
}

// Replaces the whole painting in the same way, and starts at its front.
pub fn Editor.open(edit self, take opened: Drawing) {
  @rearrange(opened)
  @selection = none
  @depth = @drawing.layers.size - 1
}
