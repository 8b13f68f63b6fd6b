// Keeps each painting that New or Open has replaced, since Undo doesn't outlast a reload or a
// change in another tab.
import page
import storage
import widgets/dialog
import ../drawing/drawing { Drawing }
import ../drawing/line { Line }
import ../examples/examples { Example }

live records = storage.records<Drawing>("shelf")

pub data Kept { key id: Text, lines: List<Line> }

// An id begins with the time, so the oldest comes first.
pub live paintings =
  @records.all.map((id, it) => Kept { id, lines: it.lines }).sorted_by(it => it.id[..])

pub fn keep(lines: [Line]) {
  is_in_gallery = lines.is_empty()
    or Example.all.any(example => example.lines() == lines)
    or @paintings.any(kept => kept.lines == lines)
  if is_in_gallery { return }
  @records.set("{Clock.now().ms().zero_pad(15)}-{page.uuid()}", Drawing { lines: lines.list() })
}

pub action discard(id: Text) {
  skip if running

  is_sure = await dialog.confirm(
    "Discard this painting?",
    detail: "Undo won't bring it back.",
    accept: "Discard",
    is_destructive: true,
  )
  if is_sure { @records.remove(id) }
}
