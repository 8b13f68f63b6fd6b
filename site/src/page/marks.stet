// What's drawn over the painting to show its lines. `pixel` is a screen pixel in page units.
import ../drawing/curve { Curve, Place }
import ../drawing/line { Line, Side }
import ../drawing/vector { Vector }
import ../editing/aim { handle_point }
import ../editing/closing { closing_reach }
import ../editing/editor { Selection }
import ../editing/sighting { PaintedLayer }
import ../editing/trail { would_close }
import ../paint/tint { Tint }
import ./studio
import ./styles { css_color }

pub view Marks(pixel: F64, hover: Vector?) {
  if studio.tool != :draw {
    for index, each_line in studio.lines key index {
      <Outline shown={each_line} is_selected={studio.editor.selection?.line == index}/>
    }
  }
  if studio.editor.selection is some(selection)
      and studio.editor.selected_line() is some(selected) {
    <Pins selected={selected} selection={selection} pixel={pixel}/>
    if studio.tool == :adjust {
      <Knots selected={selected} selection={selection} pixel={pixel}/>
    }
  }
  if studio.drag?.gesture is some(:sketch(_, points, _)) { <Sketch points={points} pixel={pixel}/> }
  if studio.tool == :recolor
      and studio.drag is none
      and not studio.is_sampling
      and hover is some(point) {
    <NextDab point={point} pixel={pixel}/>
  }
}

// Shows where a click would put the brush's color.
view NextDab(point: Vector, pixel: F64) {
  live painted = PaintedLayer.of(studio.lines)

  spot = @painted.spot_in_view(point) else return

  <Pin
    class="next-dab"
    place={spot.place}
    side={spot.side}
    shade={studio.brush.tint}
    pixel={pixel}
  />
}

view Outline(shown: Line, is_selected: Bool) {
  live points = Curve.of(shown).samples.map(sample => sample.point)

  <Wire points={@points} class="outline" class.selected={is_selected}/>
}

view Pins(selected: Line, selection: Selection, pixel: F64) {
  live path = Curve.of(selected)

  for side in Side.all {
    for index, stop in selected.bank(side).stops key index {
      <Pin
        place={@path.place_at(stop.along)}
        side={side}
        shade={stop.tint()}
        pixel={pixel}
        class.current={selection.side == side and selection.stop == index}
      />
    }
  }
}

view Knots(selected: Line, selection: Selection, pixel: F64) {
  for index, knot in selected.knots key index {
    <rect
      class="knot"
      class.current={selection.knot == index}
      x={F64(knot.x) - 4.5 * pixel}
      y={F64(knot.y) - 4.5 * pixel}
      width={9.0 * pixel}
      height={9.0 * pixel}
      rx={if knot.is_corner { 0.0 } else { 4.5 * pixel }}
    />
  }
}

// A color, on a short stalk from its place on the line.
view Pin(place: Place, side: Side, shade: Tint, pixel: F64, ...g) {
  head = handle_point(place, side, pixel)
  radius = 8.0 * pixel
  <g class="pin" ...>
    <line x1={place.point.x} y1={place.point.y} x2={head.x} y2={head.y}/>
    if shade.clearness > 0 {
      <g stroke="none" transform="translate({head.x} {head.y}) scale({radius})">
        <path class="dark-checks" d="M 0 0 H -1 A 1 1 0 0 1 0 -1 V 1 A 1 1 0 0 0 1 0 Z"/>
        <path class="light-checks" d="M 0 0 H 1 A 1 1 0 0 0 0 -1 V 1 A 1 1 0 0 1 -1 0 Z"/>
      </g>
    }
    <circle
      cx={head.x}
      cy={head.y}
      r={radius}
      fill="{css_color(shade.color)}"
      fill-opacity={shade.opacity()}
    />
  </g>
}

// The ring at the start of a stroke fills in when letting go would close it.
view Sketch(points: [Vector], pixel: F64) {
  start = points.first() else return

  <Wire points={points}/>
  <circle
    class="closer"
    class.ready={would_close(points, pixel)}
    cx={start.x}
    cy={start.y}
    r={closing_reach * pixel / 2.0}
  />
}

// A light line on a dark one shows on any color.
view Wire(points: [Vector], ...g) {
  live path = points_text(points)

  <g class="wire" ...>
    <polyline class="reach" points={@path}/>
    <polyline class="under" points={@path}/>
    <polyline points={@path}/>
  </g>
}

pub fn points_text(points: [Vector]) -> Text {
  points.map(point => "{point.x.to_fixed(1)},{point.y.to_fixed(1)}").join(" ")
}
