import widgets/dialog
import widgets/shortcuts
import ./controls { DialogHeader }
import ./keys

pub view Help(on.close) {
  <dialog.Dialog class="help" aria-label="How to paint" on.close={on.close()}>
    <DialogHeader title="How to paint" on.close={on.close()}/>
    <div class="columns">
      <ol>
        <li>
          <strong>"Outline it. "</strong>
          "Go round a shape clockwise, and the right color fills it. A closed, hard line keeps every color on its own side."
        </li>
        <li>
          <strong>"Or use several strokes. "</strong>
          "Two hard lines join where their ends nearly meet, unless a third end is near too, or a hard line runs between them. Pull an end away to open the gap again."
        </li>
        <li>
          <strong>"Shade it. "</strong>
          "With Recolor, click just inside the outline: a pale color where the light falls, and a dark one opposite."
        </li>
        <li>
          <strong>"Make it shine. "</strong>"Draw a short, soft line that's pale on both sides."
        </li>
        <li>
          <strong>"Put it in front. "</strong>
          "Add a layer, and outline a shape with Clear outside it. It hides only what's behind it, and Move takes it anywhere. For a shadow, draw a soft loop that's dark inside and Clear outside, in a layer of its own behind the shape."
        </li>
        <li>
          <strong>"Change your mind. "</strong>
          "With Adjust, any line can be moved, bent or softened, and the arrow keys nudge it or its selected point. The order that you draw in never matters."
        </li>
      </ol>
      <shortcuts.Sheet commands={keys.commands}/>
    </div>
  </dialog.Dialog>
}
