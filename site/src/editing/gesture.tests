import ../drawing/drawing { Drawing }
import ../paint/tint { Tint }
import ../testing/colors { blue, red }
import ../testing/figures { through }
import ./editor { Selection }

// This goes well past the 40 units that an edge holds an end for, in both directions.
type Drift = Int where -60 <= it <= 60

type Edge = west | north | east | south

// The point that's `depth` in from an edge, and `along` it.
table Edge.point(self, along: Int, depth: Int) -> (Int, Int) {
  :west  | _ | _ => (depth, along)
  :north | _ | _ => (along, depth)
  :east  | _ | _ => (1200 - depth, along)
  :south | _ | _ => (along, 800 - depth)
}

// The points are given as they are to `Edge.point`.
fn Edge.line(self, points: [(Int, Int)], is_loop: Bool = false) -> Line {
  Line { ..through(points.map(((along, depth)) => @point(along, depth))), is_loop }
}

fn vector_of(point: (Int, Int)) -> Vector { Vector { x: F64(point.0), y: F64(point.1) } }

// The line as it shows before the pointer lets go. The pointer goes by way of the page's middle.
fn dragged(held: Line, from: (Int, Int), to: (Int, Int), pixel: F64 = 1.0) -> Line {
  var editor = Editor(Drawing.of([held]))
  editor.select(Selection { line: 0 })
  var gesture =
    grab(edit editor, Pointer { point: vector_of(from), pixel }) else panic("it's on the line")
  for point in [(600, 400), to] {
    gesture.drag(edit editor, Pointer { point: vector_of(point), pixel })
  }

  shown = copy editor.lines()[0]
  gesture.finish(edit editor, Pointer { point: vector_of(to), pixel })
  expect editor.lines() == [shown]
  editor.undo()
  expect editor.lines() == [held] and not editor.can_undo()
  shown
}

test "a line slides along the edge that its end is on, until it's pulled 40 units in" (
  aside: Drift,
  drawn_inward: Drift,
) {
  (edge, inward) = (Edge.all[each(0..4)], each(drawn_inward, 39, 40))
  var points = [(300, 0), (300, 200), (500, 300)]
  if each(false, true) { points.reverse() }
  moved = dragged(edge.line(points), edge.point(300, 60), edge.point(300 + aside, 60 + inward))
  pulled = if 0 < inward < 40 { 0 } else { inward }
  expect moved == edge.line(points.map(((along, depth)) => (along + aside, depth + pulled)))
}

test "an edge doesn't hold a loop, a middle point, or an end that's inside it" (inward: Drift) {
  edge = Edge.all[each(0..4)]
  (is_loop, points) = each(
    (true, [(300, 0), (300, 200), (500, 0)]),
    (false, [(300, 200), (300, 0), (500, 300)]),
    (false, [(300, 1), (300, 200), (500, 1)]),
    (false, [(-30, 0), (300, 40), (300, 300)]),
  )

  held = edge.line(points, is_loop: is_loop)
  expect dragged(held, edge.point(300, 60), edge.point(320, 60 + inward))
    == edge.line(points.map(((along, depth)) => (along + 20, depth + inward)), is_loop: is_loop)
}

type Overhang = Int where 1 <= it <= 30

test "an end in the margin stops on the edge, until it's pulled 40 units in" (
  overhang: Overhang,
  drawn_landing: Drift,
) {
  (edge, landing) = (Edge.all[each(0..4)], each(drawn_landing, 1, 39, 40))
  var points = [(300, -overhang), (300, 200), (500, 300)]
  if each(false, true) { points.reverse() }
  moved = dragged(edge.line(points), edge.point(300, 60), edge.point(320, 60 + overhang + landing))
  pulled = overhang + if 0 < landing < 40 { 0 } else { landing }
  expect moved == edge.line(points.map(((along, depth)) => (along + 20, depth + pulled)))
}

test "an end that stays off the page isn't held, and one that comes in by a corner stops there" {
  slope = through([(-20, -20), (300, 300)])
  expect dragged(slope, (100, 100), (130, 100)) == through([(10, -20), (330, 300)])
  expect dragged(slope, (100, 100), (130, 130)) == through([(0, 0), (320, 320)])
}

test "stopping one end on the edge doesn't leave the other just inside it" {
  points = [(-20, 100), (300, 100), (0, 300)]
  hook = through(each(points, points.reversed()))
  expect dragged(hook, (60, 100), (105, 100)) == hook
}

test "each of two edges holds a line by itself" {
  corner = through([(0, 300), (300, 300), (300, 0)])
  for (dx, dy, x, y) in [(30, 30, 0, 0), (30, 50, 0, 50), (50, 30, 50, 0)] {
    expect dragged(corner, (60, 300), (60 + dx, 300 + dy))
      == through([(x, 300 + y), (300 + x, 300 + y), (300 + x, y)])
  }
}

test "an open line's end lands where a drawn one would, and no other point snaps" (depth: Drift) {
  (edge, index, is_loop) = (Edge.all[each(0..4)], each(0..3), each(false, true))
  pixel = each(1.0, 3.5)
  held = edge.line([(200, 100), (400, 300), (600, 100)], is_loop: is_loop)
  from = (Int(held.knots[index].x), Int(held.knots[index].y))
  to = edge.point(250, depth)
  stroke = Pen { left: Tint { color: red }, right: Tint { color: blue } }.finished_line(
    [(600, 400), to].map(vector_of),
    pixel,
  )
  drawn_end = stroke?.knots.last() else panic("the stroke is long enough")
  var expected = copy held
  landing = if is_loop or index == 1 { vector_of(to) } else { drawn_end.point() }
  expected.knots[index] = line.Knot.at(landing, is_corner: true)
  expect dragged(held, from, to, pixel: pixel) == expected
}

type Margin = Int where -30 <= it <= 30

test "a stroke with Shift goes straight between its ends, however the pointer wanders" (
  depths: (Margin, Margin),
  wandering: List<(Drift, Drift)>,
) {
  ends = [(Edge.all[each(0..4)], 200, depths.0), (Edge.all[each(0..4)], 500, depths.1)]
  [start, end] = ends.map(((edge, along, depth)) => vector_of(edge.point(along, depth)))
    else panic("there are two")
  var editor = Editor(Drawing.of([]))
  var gesture =
    Gesture.sketch(Pen { left: Tint { color: red }, right: Tint { color: blue } }, [start], false)
  for point in wandering.map(((x, y)) => start + vector_of((x, y))) + [end] {
    gesture.drag(edit editor, Pointer { point, pixel: 1.0, has_shift: true })
  }

  gesture.finish(edit editor, Pointer { point: end, pixel: 1.0, has_shift: each(true, false) })
  expect editor.lines()[0].knots.map(knot => (Int(knot.x), Int(knot.y)))
    == ends.map(((edge, along, depth)) => edge.point(along, if 0 < depth < 12 { 0 } else { depth }))
}
