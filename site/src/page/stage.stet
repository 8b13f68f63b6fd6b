// The painting, under a clear layer that takes the pointer. That layer is larger than the page, so
// a stroke can start or end beyond its edge.
import browser
import ../drawing/line { page_height, page_width }
import ../drawing/vector { Vector }
import ../editing/aim { Pointer }
import ../paint/tint { Tint }
import ./bare_lines { BareLines }
import ./easel { Easel, color_shown_at }
import ./keys
import ./marks
import ./studio

const margin = 30.0
const stage_width = F64(page_width) + 2.0 * margin
const stage_height = F64(page_height) + 2.0 * margin

pub view Stage() {
  // The size of a screen pixel in page units, which keeps marks the same size on any screen.
  var pixel = 1.0
  var hover: Vector? = none

  <div
    class="stage"
    on.mount={
      ResizeObserver(_ => @pixel = stage_width / max(F64(element.client_width), 1.0))
        .observe(element)
    }
  >
    <div class="page">
      <Easel/>
      if studio.shows_bare_lines { <BareLines/> }
    </div>
    <svg
      viewBox="{-margin} {-margin} {stage_width} {stage_height}"
      class="tool-{studio.tool.name}"
      class.sampling={studio.is_sampling}
      id="surface"
      tabindex="0"
      role="group"
      aria-label="Drawing surface"
      on.pointerdown={if event.button == 0 { press(event) }}
      on.pointermove={
        @hover = pointer_of(event).point
        studio.move(event.id, pointer_of(event))
      }
      on.pointerleave={@hover = none}
      on.pointerup={studio.release(event.id, pointer_of(event))}
      on.keydown={if studio.tool == :adjust { keys.nudge(event) }}
      on.keyup={studio.commit()}
      on.dblclick={studio.double_click(pointer_of(event))}
      on.pointercancel={if studio.drag?.pointer_id == event.id { studio.cancel_drag() }}
    >
      <marks.Marks pixel={@pixel} hover={@hover}/>
    </svg>
  </div>
}

fn press(event: PointerEvent) {
  pointer = pointer_of(event)
  if not studio.is_sampling { return studio.press(event.id, pointer) }
  if color_shown_at(pointer.point) is some(color) { studio.choose_tint(Tint { color }) }
}

// A pointer that leaves the stage is held at its edge, so nothing can be dragged out of reach.
fn pointer_of(event: PointerEvent) -> Pointer {
  pixel = stage_width / max(event.width, 1.0)
  point = Vector {
    x: (event.x * pixel).clamp(0.0, stage_width) - margin,
    y: (event.y * pixel).clamp(0.0, stage_height) - margin,
  }

  Pointer { point, pixel, is_finger: event.touch, has_shift: event.shift }
}
