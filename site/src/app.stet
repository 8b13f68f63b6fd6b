import site
import widgets/tooltips
import ./page/pen_panel { PenPanel }
import ./page/stage { Stage }
import ./page/top_bar { TopBar }

const config = site.Config { base: "./", wasm: ["site/src/paint/picture"] }

view Page() {
  <div class="studio dark">
    <TopBar/>
    <main>
      <div class="stage-room"><Stage/></div>
    </main>
    <aside aria-label="Tools"><PenPanel/></aside>
    <tooltips.Tooltips/>
  </div>
}
