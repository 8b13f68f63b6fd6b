// The controls that several panels share.
import icons { Icon }
import ../drawing/line { Softness, softest }
import ../paint/color { Color, rgb }
import ../paint/pigment { Paint, mix }
import ../paint/tint { Tint, clear }
import ./studio
import ./styles { css_color }

data Swatch { key name: Text, color: Color }

// Each column of the palette is a hue, from its palest to its darkest.
const tone_names = ["Pale", "Light", "Pure", "Dark"]

const hues: List<(Text, [u32; 4])> = [
  ("red", [0xffd3cc, 0xf7857d, 0xd7263d, 0x641220]),
  ("orange", [0xffe0bd, 0xffb070, 0xf0702a, 0x6b3a1c]),
  ("yellow", [0xfff6d6, 0xffe9a8, 0xffd21f, 0x9c7418]),
  ("green", [0xdcf2c9, 0x9cd47a, 0x2f9450, 0x143d2b]),
  ("teal", [0xd2f5ef, 0x7fd8d0, 0x13909c, 0x123c48]),
  ("blue", [0xd6e6ff, 0x86b0f5, 0x1435b8, 0x101f5c]),
  ("violet", [0xf2dcf7, 0xd596d9, 0x7a3596, 0x2b1b52]),
]

const grays: List<Swatch> = [
  Swatch { name: "White", color: rgb(0xffffff) },
  Swatch { name: "Light gray", color: rgb(0xb8b5b0) },
  Swatch { name: "Dark gray", color: rgb(0x5c5a5e) },
  Swatch { name: "Black", color: rgb(0x0d0c12) },
]

const swatches: List<Swatch> = List.filled_by(4, row_of_swatches).flatten()

fn row_of_swatches(tone: Int) -> List<Swatch> {
  hues.map(((hue, codes)) => Swatch { name: "{tone_names[tone]} {hue}", color: rgb(codes[tone]) })
    + [grays[tone]]
}

// Light is a little warm and shadow a little cool, as a painter would have them.
fn lighter(shade: Tint) -> Tint { with_some(shade, rgb(0xfffdf5), one_part_in: 5) }
fn darker(shade: Tint) -> Tint { with_some(shade, rgb(0x0a0814), one_part_in: 7) }

fn with_some(shade: Tint, added: Color, one_part_in: Int) -> Tint {
  Tint { ..shade, color: mix(Paint.of(shade.color), Paint.of(added), 1, one_part_in).color() }
}

pub view Palette(current: Tint) {
  <div class="swatches" role="group" aria-label="Palette">
    for swatch in swatches {
      shade = Tint { color: swatch.color }
      <button
        class="plain"
        aria-label={swatch.name}
        aria-pressed={shade == current}
        on.click={studio.choose_tint(shade)}
      >
        <Chip shade={shade}/>
      </button>
    }
    <button
      class="plain clear"
      aria-pressed={current.is_clear()}
      on.click={studio.choose_tint(clear)}
    >
      <Chip shade={clear}/>
      <span class="name">"Clear"</span>
    </button>
  </div>
  <div class="mixers">
    <input
      type="color"
      aria-label="Any color"
      data-tip="Any color"
      class.checks={current.is_clear()}
      value={current.color.hex()}
      on.input={if Color.from_hex(value) is some(color) { studio.try_tint(Tint { color }) }}
      on.change={studio.commit()}
    />
    <IconButton
      label="Take a color from the painting"
      icon={icons.pipette}
      class="small"
      aria-pressed={studio.is_sampling}
      on.click={studio.toggle_sampling()}
    />
    <button
      class="small"
      disabled={current.is_clear()}
      on.click={studio.choose_tint(lighter(current))}
    >
      <Icon name={icons.sun}/>"Lighter"
    </button>
    <button
      class="small"
      disabled={current.is_clear()}
      on.click={studio.choose_tint(darker(current))}
    >
      <Icon name={icons.moon}/>"Darker"
    </button>
  </div>
}

// Fills its parent with a color.
pub view Chip(shade: Tint) {
  if shade.clearness > 0 { <span class="chip-fill checks"></span> }
  <span
    class="chip-fill"
    style.background-color="{css_color(shade.color).with_alpha(shade.alpha())}"
  ></span>
}

pub view SoftnessSlider(softness: Softness, on.slide: Softness, on.done) {
  <div class="slider">
    <label for="softness">"Softness"</label>
    <output for="softness">
      if softness == 0 { "Hard" } else { "{softness}" }
    </output>
    <input
      id="softness"
      type="range"
      min="0"
      max={softest}
      value={softness}
      on.input={on.slide(value)}
      on.change={on.done()}
    />
  </div>
}

pub view IconButton(label: Str, icon: icons.Drawing, ...button) {
  <button class="ghost icon" aria-label={label} data-tip={label} ...><Icon name={icon}/></button>
}

// The button has no tooltip, which would open with the dialog and take its first Escape.
pub view DialogHeader(title: Str, on.close) {
  <header>
    <h2>{title}</h2>
    <button class="ghost icon" aria-label="Close" on.click={on.close()}>
      <Icon name={icons.x}/>
    </button>
  </header>
}
