// Chooses what the Recolor tool puts on a line.
import ./controls { Chip, Palette }
import ./studio

pub view BrushPanel() {
  live is_whole = studio.brush.covers_whole_side

  <section aria-label="Brush">
    <h2>"Your brush"</h2>
    <div class="well"><Chip shade={studio.brush.tint}/></div>
    <Palette current={studio.brush.tint}/>
    <div class="segmented" role="group" aria-label="How much to cover">
      <button aria-pressed={not @is_whole} on.click={studio.set_brush_cover(false)}>
        "One spot"
      </button>
      <button aria-pressed={@is_whole} on.click={studio.set_brush_cover(true)}>
        "The whole side"
      </button>
    </div>
  </section>
}
