// Chooses how the next line will look.
import icons { Icon }
import ../drawing/line { Side }
import ./controls { Chip, Palette, SoftnessSlider }
import ./studio

pub view PenPanel() {
  <section aria-label="Pen">
    <h2>"Your next line"</h2>
    <div class="banks">
      for side in Side.all {
        <button
          class="plain bank"
          aria-pressed={side == studio.pen_side}
          on.click={studio.choose_pen_side(side)}
        >
          <Chip shade={studio.pen.tint(side)}/>
          <span class="name">
            if side == :left { "Left color" } else { "Right color" }
          </span>
        </button>
      }
      <svg class="arrow" viewBox="0 0 160 16" aria-hidden="true">
        <path d="M 4 8 H 154 m -8 -6 l 8 6 l -8 6"/>
      </svg>
      <button
        class="icon swap"
        aria-label="Swap colors"
        data-tip="Swap colors"
        on.click={studio.swap_pen_colors()}
      >
        <Icon name={icons.arrow_up_down}/>
      </button>
    </div>
    <Palette current={studio.pen.tint(studio.pen_side)}/>
    <SoftnessSlider
      softness={studio.pen.softness}
      on.slide={studio.set_pen_softness(value)}
      on.done={}
    />
  </section>
  <p class="muted about">
    "Each line has a color on either side. The colors spread until another line stops them, and mix like paint where they meet."
  </p>
}
