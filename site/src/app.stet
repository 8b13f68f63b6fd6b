import site
import widgets/dialog
import widgets/toasts
import widgets/tooltips
import ./page/brush_panel { BrushPanel }
import ./page/keys
import ./page/layers_panel { LayersPanel }
import ./page/line_panel { LinePanel }
import ./page/pen_panel { PenPanel }
import ./page/stage { Stage }
import ./page/studio
import ./page/tool_bar { ToolBar }
import ./page/top_bar { TopBar }

const config = site.Config { base: "./", wasm: ["site/src/paint/picture"] }

live layer = studio.editor.layer()

live hint: Text = if studio.is_sampling {
  "Click the painting to take its color there."
} else if @layer.is_hidden {
  "{@layer.name()} is hidden, so nothing in it can be changed. Show it, or choose another layer."
} else {
  studio.tool.hint
}

live line_count = studio.showing.sum(lines => lines.size)

view Page() {
  <div
    class="studio dark"
    on.keydown={keys.press(event)}
    on.keyup={if studio.tool == :move { studio.commit() }}
  >
    <TopBar/>
    <main>
      <div class="stage-room"><Stage/></div>
      <footer>
        <p class="hint" class.warning={@layer.is_hidden} role="status">{@hint}</p>
        <label>
          <input
            type="checkbox"
            role="switch"
            checked={studio.shows_bare_lines}
            on.change={studio.toggle_bare_lines()}
          />
          if @line_count < 2 { "Show just the lines" } else { "Show just the {@line_count} lines" }
        </label>
      </footer>
    </main>
    <aside aria-label="Tools">
      <ToolBar/>
      <div class="tool-panel">
        match studio.tool {
          :draw => <PenPanel/>
          :adjust => <LinePanel/>
          :recolor => <BrushPanel/>
          :move => <p class="muted">
            "All the lines in {@layer.name()} move together, so what they paint keeps its shading."
          </p>
        }
      </div>
      <LayersPanel/>
    </aside>
    <dialog.ConfirmDialog/>
    <toasts.ToastList/>
    <tooltips.Tooltips/>
  </div>
}
