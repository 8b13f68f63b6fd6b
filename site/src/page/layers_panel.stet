// Lists the layers, with the front one at the top.
import browser
import icons
import extra/sortable { Sortable }
import ../drawing/drawing { Layer }
import ../drawing/line { Line }
import ../editing/layering { LayerChange, step_forward }
import ./controls { IconButton }
import ./easel { put_picture, thumbnail_for }
import ./studio

pub view LayersPanel() {
  live rows = studio.drawing.layers.reversed()

  // A long list scrolls, as little as it takes to show the current layer.
  task show_current {
    restart on studio.editor.depth, @rows.size

    await next_draw()
    list = document.element("ul.layer-list")
    row_height = F64(list.scroll_height) / F64(@rows.size)
    top = row_height * F64(@rows.size - 1 - studio.editor.depth)
    list.scroll_top = max(min(list.scroll_top, top), top + row_height - F64(list.client_height))
  }

  <section class="layers" aria-label="Layers">
    <header>
      <h2>"Layers"</h2>
      <Action label="Add a layer" icon={icons.plus} step={:add}/>
      <Action
        label="Move the layer forward"
        icon={icons.arrow_up}
        step={step_forward(studio.editor, 1)}
      />
      <Action
        label="Move the layer back"
        icon={icons.arrow_down}
        step={step_forward(studio.editor, -1)}
      />
      <Action label="Delete the layer" icon={icons.trash_2} step={:delete}/>
    </header>
    <Sortable
      items={@rows}
      id={layer => layer.number}
      name={layer => layer.name()}
      class="layer-list"
      label="Layers, from front to back"
      on.move={studio.change_layers(:move(value.id, @rows.size - 1 - value.to.index))}
    >
      view row(layer) { <Row layer={layer}/> }
    </Sortable>
  </section>
}

view Row(layer: Layer) {
  <div class="layer" class.faded={layer.is_hidden}>
    <button
      class="plain choose"
      aria-label={layer.name()}
      aria-pressed={layer.number == studio.editor.layer().number}
      on.click={studio.choose_layer(layer.number)}
    >
      <Thumbnail lines={layer.lines}/>
      <span>{layer.name()}</span>
    </button>
    <Action
      label={
        if layer.is_hidden { "Show layer {layer.number}" } else { "Hide layer {layer.number}" }
      }
      icon={if layer.is_hidden { icons.eye_off } else { icons.eye }}
      step={:toggle_hidden(layer.number)}
    />
  </div>
}

view Thumbnail(lines: List<Line>) {
  var canvas: HTMLCanvasElement? = none

  task follow_lines {
    restart on lines, @canvas is none

    if @canvas is some(canvas) { put_picture(canvas, await thumbnail_for(lines)) }
  }

  <canvas class="checks" on.mount={@canvas = element}></canvas>
}

view Action(label: Str, icon: icons.Drawing, step: LayerChange) {
  <IconButton
    label={label}
    icon={icon}
    class="small"
    disabled={not step.is_possible(studio.editor)}
    on.click={studio.change_layers(step)}
  />
}
