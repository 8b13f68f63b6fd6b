import site
import widgets/toasts
import widgets/tooltips
import ./page/brush_panel { BrushPanel }
import ./page/line_panel { LinePanel }
import ./page/pen_panel { PenPanel }
import ./page/stage { Stage }
import ./page/studio
import ./page/tool_bar { ToolBar }
import ./page/top_bar { TopBar }

const config = site.Config { base: "./", wasm: ["site/src/paint/picture"] }

live hint = if studio.is_sampling {
  "Click the painting to take its color there."
} else {
  studio.tool.hint
}

view Page() {
  <div class="studio dark">
    <TopBar/>
    <main>
      <div class="stage-room"><Stage/></div>
      <p class="hint">{@hint}</p>
    </main>
    <aside aria-label="Tools">
      <ToolBar/>
      match studio.tool {
        :draw => <PenPanel/>
        :adjust => <LinePanel/>
        :recolor => <BrushPanel/>
      }
    </aside>
    <toasts.ToastList/>
    <tooltips.Tooltips/>
  </div>
}
