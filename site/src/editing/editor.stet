// The lines, their history, and what's selected. A change is first previewed, as often as the
// pointer moves, and is then either committed as one step of the history or reverted.
import extra/undo
import ../drawing/line { Line, Side }

// A line, and the one of its colors that the palette changes. A knot may be selected as well.
pub data Selection { line: Size, side: Side = :left, stop: Size = 0, knot: Size? = none }

fn Selection.fits(self, lines: [Line]) -> Bool {
  claim result
    == (@line < lines.size
      and @stop < (if @side == :left { lines[@line].left } else { lines[@line].right }).stops.size
      and if @knot is some(at) { at < lines[@line].knots.size })

  line = lines.get(@line) else return false
  @stop < line.bank(@side).stops.size and (@knot else 0) < line.knots.size
}

pub type Editor {
  pub readonly lines: List<Line>,
  pub readonly committed: List<Line>,
  pub readonly selection: Selection? = none,
  history: undo.History<List<Line>> = undo.History.new(max_steps: 200),
}
  // Nothing is ever selected that isn't there.
  claim if @selection is some(chosen) { chosen.fits(@lines) }

pub fn Editor.new(lines: [Line]) -> Editor {
  Editor { lines: lines.list(), committed: lines.list() }
}

pub fn Editor.selected_line(self) -> Line? { @lines[(try @selection).line] }

pub fn Editor.select(edit self, wanted: Selection?) {
  @selection = if wanted is some(chosen) and chosen.fits(@lines) { chosen } else { none }
}

// The selection stays if what it points to is still there.
pub fn Editor.preview(edit self, take lines: List<Line>) {
  claim @lines == lines and @committed == old @committed

  selection = @selection.take()
  @lines = lines
  @select(selection)
}

// Previews a change to the selected line. It can move the selection within that line too.
pub fn Editor.change_line(edit self, change: fn(edit Line, edit Selection)) {
  var selection = @selection else return
  var lines = copy @lines
  index = selection.line
  change(edit lines[index], edit selection)
  @preview(lines)
  @select(selection)
}

// A change that came to nothing takes no step of the history.
pub fn Editor.commit(edit self) {
  claim @lines == old @lines and @committed == @lines

  if @lines != @committed { @history.record(replace(edit @committed, copy @lines)) }
}

pub fn Editor.revert(edit self) {
  claim @lines == old @committed and @committed == @lines

  @preview(copy @committed)
}

pub fn Editor.can_undo(self) -> Bool { @history.can_undo() or @lines != @committed }
pub fn Editor.can_redo(self) -> Bool { @history.can_redo() and @lines == @committed }

pub fn Editor.undo(edit self) {
  @commit()
  @history.undo(edit @committed)
  @show_history_step()
}

pub fn Editor.redo(edit self) {
  @commit()
  @history.redo(edit @committed)
  @show_history_step()
}

// If a line has come or gone, the selection's index may now mean another line.
fn Editor.show_history_step(edit self) {
  if @committed.size != @lines.size { @selection = none }
  @revert()
}

// Replaces all the lines, as one step that can be undone.
pub fn Editor.open(edit self, take lines: List<Line>) {
  @commit()
  @selection = none
  @preview(lines)
  @commit()
}
