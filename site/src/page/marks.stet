// What's drawn over the painting to show its lines. `pixel` is a screen pixel in page units.
import ../drawing/vector { Vector }
import ../editing/trail { closing_reach, would_close }
import ./studio

pub view Marks(pixel: F64) {
  if studio.drag?.gesture is some(:sketch(_, points)) { <Sketch points={points} pixel={pixel}/> }
}

// The ring at the start of a stroke fills in when letting go would close it.
view Sketch(points: [Vector], pixel: F64) {
  start = points.first() else return

  <Wire points={points}/>
  <circle
    class="closer"
    class.ready={would_close(points, pixel)}
    cx={start.x}
    cy={start.y}
    r={closing_reach * pixel / 2.0}
  />
}

// A light line on a dark one shows on any color.
view Wire(points: [Vector], ...g) {
  live path = points.map(point => "{point.x.to_fixed(1)},{point.y.to_fixed(1)}").join(" ")

  <g class="wire" ...>
    <polyline class="under" points={@path}/>
    <polyline points={@path}/>
  </g>
}
