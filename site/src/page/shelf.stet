// Keeps each painting that New or Open has replaced, since Undo doesn't outlast a reload or a
// change in another tab.
import page
import storage
import widgets/dialog
import ../drawing/drawing { Drawing }
import ../examples/examples { Example }

live records = storage.records<Drawing>("shelf")

pub data Kept { key id: Text, drawing: Drawing }

// An id begins with the time, so the oldest comes first.
pub live paintings =
  @records.all.map((id, drawing) => Kept { id, drawing }).sorted_by(it => it.id[..])

pub fn keep(drawing: Drawing) {
  is_in_gallery = drawing.line_count() == 0
    or Example.all.any(example => example.drawing() == drawing)
    or @paintings.any(kept => kept.drawing == drawing)
  if is_in_gallery { return }
  @records.set("{Clock.now().ms().zero_pad(15)}-{page.uuid()}", drawing)
}

pub action discard(id: Text) {
  skip if running

  is_sure = await dialog.confirm(
    "Discard this painting?",
    detail: "Undo won't bring it back.",
    accept: "Discard",
    is_destructive: true,
  )
  if is_sure { @records.remove(id) }
}
