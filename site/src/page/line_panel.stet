// Changes the selected line.
import icons { Icon }
import widgets/menus
import ../drawing/bank { Bank, line_end }
import ../drawing/line { Line, Side }
import ../editing/change { Change }
import ../editing/editor { Selection }
import ./controls { Chip, IconButton, Palette, SoftnessSlider }
import ./studio
import ./styles { css_color }

pub view LinePanel() {
  if studio.editor.selection is some(selection)
      and studio.editor.selected_line() is some(selected) {
    <Colors selected={selected} selection={selection}/>
    <Shape selected={selected} selection={selection}/>
  } else if studio.editor.layer().is_hidden {
    <p class="empty">"Show this layer to adjust its lines."</p>
  } else if studio.lines.is_empty() {
    <p class="empty">"There are no lines to adjust yet. Draw one first."</p>
  } else {
    <p class="empty">"Click any line to move it, soften it or change its colors."</p>
  }
}

view Colors(selected: Line, selection: Selection) {
  stop = selected.bank(selection.side).stops.get(selection.stop) else return

  <section aria-label="Colors">
    <header>
      <h2>"Colors along the line"</h2>
      <IconAction label="Swap sides" icon={icons.arrow_up_down} step={:swap_sides}/>
      <IconAction label="Remove this color" icon={icons.circle_minus} step={:remove_color}/>
    </header>
    <div class="ribbons">
      for side in Side.all {
        <Ribbon
          colors={selected.bank(side)}
          is_loop={selected.is_loop}
          side={side}
          selection={selection}
        />
      }
    </div>
    <div class="slider">
      <label for="position">"Position"</label>
      <output for="position">"{percent_of(stop.along)}%"</output>
      <input
        id="position"
        type="range"
        min="0"
        max="100"
        value={percent_of(stop.along)}
        on.input={studio.preview(:slide_color(value * line_end / 100))}
        on.change={studio.commit()}
      />
    </div>
    <Palette current={stop.tint()}/>
  </section>
}

fn percent_of(along: Int) -> Int { (along * 100 + line_end / 2) / line_end }

const ribbon_steps = 40

// One bank, laid out straight, with a button for each of its colors.
view Ribbon(colors: Bank, is_loop: Bool, side: Side, selection: Selection) {
  <div class="ribbon-row">
    <span class="muted">
      if side == :left { "Left" } else { "Right" }
    </span>
    <div class="ribbon checks">
      <svg aria-hidden="true">
        <linearGradient id="ribbon-{side.name}">
          for step in 0..=ribbon_steps {
            tint = colors.paint_at(step * line_end / ribbon_steps, is_loop).tint()
            <stop
              offset={F64(step) / F64(ribbon_steps)}
              stop-color="{css_color(tint.color)}"
              stop-opacity={tint.opacity()}
            />
          }
        </linearGradient>
        <rect
          width="100%"
          height="100%"
          fill={if side == :left { "url(#ribbon-left)" } else { "url(#ribbon-right)" }}
        />
      </svg>
      for index, stop in colors.stops key index {
        <button
          class="plain stop"
          style.left="{percent_of(stop.along)}%"
          aria-label="{stop.tint().name()} on the {side.name} at {percent_of(stop.along)}%"
          aria-pressed={selection.side == side and selection.stop == index}
          on.click={studio.select(Selection { line: selection.line, side, stop: index })}
        >
          <Chip shade={stop.tint()}/>
        </button>
      }
    </div>
    <IconAction
      label="Add a color on the {side.name}"
      icon={icons.circle_plus}
      step={:add_color(side)}
    />
  </div>
}

view Shape(selected: Line, selection: Selection) {
  <section aria-label="Shape">
    <SoftnessSlider
      softness={selected.softness}
      on.slide={studio.preview(:set_softness(value))}
      on.done={studio.commit()}
    />
    <div class="pairs">
      <button class="small" on.click={studio.duplicate_line()}>
        <Icon name={icons.copy_icon}/>"Duplicate"
      </button>
      <button class="small" on.click={studio.delete_line()}>
        <Icon name={icons.trash_2}/>"Delete line"
      </button>
      if selected.knots.get(selection.knot else -1) is some(knot) {
        <Action step={:toggle_corner}>
          if knot.is_corner { "Smooth point" } else { "Sharpen point" }
        </Action>
        <Action step={:remove_knot}>"Remove point"</Action>
      } else {
        <Action step={:toggle_loop} class="whole">
          if selected.is_loop { "Open the loop" } else { "Close into a loop" }
        </Action>
      }
      if studio.drawing.layers.size > 1 { <SendMenu class="small whole"/> }
    </div>
  </section>
}

view SendMenu(...button) {
  <menus.Menu ...>
    view label() { <Icon name={icons.layers}/>"Send to another layer" }
    for layer in studio.drawing.layers.reversed() {
      if layer.number == studio.editor.layer().number { continue }
      <menus.MenuItem on.click={studio.change_layers(:send_line(layer.number))}>
        "To {layer.name()}"
        if layer.is_hidden { ", which is hidden" }
      </menus.MenuItem>
    }
  </menus.Menu>
}

view Action(step: Change, children: view(), ...button) {
  <button
    class="small"
    disabled={not step.is_possible(studio.editor)}
    on.click={studio.make(step)}
    ...
  >
    children()
  </button>
}

view IconAction(label: Str, icon: icons.Drawing, step: Change) {
  <IconButton
    label={label}
    icon={icon}
    class="small"
    disabled={not step.is_possible(studio.editor)}
    on.click={studio.make(step)}
  />
}
