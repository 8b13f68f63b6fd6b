import site
import ./examples/examples { Example }
import ./page/easel { Easel }
import ./page/studio

const config = site.Config { base: "./", wasm: ["site/src/paint/picture"] }

view Page() {
  <main>
    <h1>"Two Colors to Every Line"</h1>
    for example in Example.all {
      <button on.click={studio.open_example(example)}>{example.title}</button>
    }
    <Easel/>
  </main>
}
