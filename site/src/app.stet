import site
import widgets/tooltips
import ./page/line_panel { LinePanel }
import ./page/pen_panel { PenPanel }
import ./page/stage { Stage }
import ./page/studio
import ./page/tool_bar { ToolBar }
import ./page/top_bar { TopBar }

const config = site.Config { base: "./", wasm: ["site/src/paint/picture"] }

view Page() {
  <div class="studio dark">
    <TopBar/>
    <main>
      <div class="stage-room"><Stage/></div>
      <p class="hint">{studio.tool.hint}</p>
    </main>
    <aside aria-label="Tools">
      <ToolBar/>
      match studio.tool {
        :draw => <PenPanel/>
        :adjust => <LinePanel/>
      }
    </aside>
    <tooltips.Tooltips/>
  </div>
}
