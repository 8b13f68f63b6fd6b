import math { tau }
import random
import ../drawing/curve { Curve }
import ../drawing/line { Line }
import ../paint/areas { areas_of }
import ../paint/grid { draft_grid }
import ../paint/sheet { Sheet }
import ../paint/tint { Tint }
import ../testing/colors { blue, red }
import ./fitting { form_of_ring }
import ./pen { Pen }

// The line is red on its left.
fn drawn(trail: [Vector], pixel: F64) -> Line? {
  Pen { left: Tint { color: red }, right: Tint { color: blue } }.finished_line(trail, pixel)
}

fn fit(points: [(Int, Int)]) -> Line? {
  drawn(points.map(((x, y)) => Vector { x: F64(x), y: F64(y) }), 1.0)
}

fn knots_of(points: [(Int, Int)]) -> List<(Int, Int)> {
  (fit(points) else return []).knots.map(knot => (knot.x, knot.y))
}

// Part of a circle, by an unsteady hand.
fn shaky_arc(turns: F64) -> List<(Int, Int)> {
  List.filled_by(101, step => {
    (angle, radius) = (tau * turns * F64(step) / 100.0, 150.0 + F64(step % 3))
    (400 + (radius * angle.cos()).to_int_clamped(), 400 + (radius * angle.sin()).to_int_clamped())
  })
}

test "a click makes no line" {
  expect fit([]) is none and fit([(50, 50)]) is none and fit([(50, 50), (52, 53)]) is none
}

test "a trembling straight stroke keeps only its ends" {
  expect knots_of(List.filled_by(41, step => (100 + 10 * step, 300 + step % 2 * 2)))
    == [(100, 300), (500, 300)]
}

test "a circle closes, whether the hand stops short or overshoots" {
  line = fit(shaky_arc(each(0.985, 1.0, 1.04))) else panic("it's long enough")
  expect line.is_loop and line.knots.size <= 6 and line.knots.all(knot => not knot.is_corner)
  for sample in Curve.of(line).samples {
    expect sample.point.distance_to(Vector { x: 400.0, y: 400.0 }).is_near(151.0, 5.0)
  }
}

test "a wide gap stays open, and so does a short hook" {
  expect fit(shaky_arc(0.9))?.is_loop == false
  expect fit([(100, 100), (115, 100), (105, 108)])?.is_loop == false
}

test "a square keeps its four corners" {
  square = fit([(100, 100), (300, 100), (300, 300), (100, 300), (100, 104)]) else panic("no line")
  expect square.is_loop and square.knots.size == 4 and square.knots.all(knot => knot.is_corner)
}

test "an end that's close to the page's edge goes all the way" {
  expect knots_of([(8, 300), (1193, 300)]) == [(0, 300), (1200, 300)]
  expect knots_of([(30, 300), (1215, 300)]) == [(30, 300), (1215, 300)]
}

type Spot = Int where 20 <= it <= 400

test "any stroke is followed closely" (spots: [(Spot, Spot); 6]) {
  points = spots.map(((x, y)) => (Int(x), Int(y)))
  line = fit(points) else return
  if line.is_loop { return }
  path = Curve.of(line)
  for point in evenly_spaced(points.map(((x, y)) => Vector { x: F64(x), y: F64(y) }), spacing) {
    expect path.place_nearest(point).point.distance_to(point) <= 3.5
  }
}

const middle = Vector { x: 600.0, y: 400.0 }

type Degrees = Int where 0 <= it < 360
type Length = Int where 40 <= it <= 200
type Width = Int where 4 <= it <= 10
type Percent = Int where 0 <= it <= 20

// A long, curved oval, in pixels of the screen. It's drawn clockwise, from any point of it.
data Blade { length: Length, width: Width, bend: Percent, tilt: Degrees, start: Degrees }

fn Blade.trail(self, pixel: F64) -> List<Vector> {
  tilt = tau * F64(@tilt) / 360.0
  ahead = Vector { x: tilt.cos(), y: tilt.sin() } * pixel
  List.filled_by(361, step => {
    angle = tau * F64(@start + step) / 360.0
    sag = F64(@length * @bend) / 100.0 * angle.cos() * angle.cos()
    middle
      + ahead * (F64(@length) / 2.0 * angle.cos())
      - ahead.turned_left() * (F64(@width) / 2.0 * angle.sin() + sag)
  })
}

test "a closed stroke shows only its outer color to the rest of the page" (blade: Blade) {
  set_time_limit(120s)
  pixel = each(1.3, 3.5)
  outline = drawn(blade.trail(pixel), pixel) else panic("it's long enough")
  expect shows_only_red(outline)
}

fn shows_only_red(outline: Line) -> Bool {
  sheet = Sheet.of([outline], draft_grid)
  outside = areas_of(sheet).first_where(area => area.first() == 0) else panic("it has a corner")
  outside.filter_map(at => sheet.cells[at].shore).all(shore => shore.paint.color() == red)
}

// A clockwise triangle or leaf, whose sides cross at its tip. It starts `before` the tip and ends
// `past` it, and stops short if either is negative.
fn any_pointed(edit dice: random.Rng, before: F64, past: F64) -> List<Vector> {
  (tilt, spread) = (tau * dice.float(), 0.3 + 1.5 * dice.float())
  [out, back] = [tilt, tilt + spread].map(angle => Vector { x: angle.cos(), y: angle.sin() })
    else panic("there are two")
  (first, second) = (out * (100.0 + 60.0 * dice.float()), back * (100.0 + 60.0 * dice.float()))
  bulge = F64(dice.below(2))
  far_side = List.filled_by(21, step => {
    (t, u) = (F64(step) / 20.0, F64(20 - step) / 20.0)
    middle + (first * u + second * t) * (1.0 + bulge * (t * u).sqrt())
  })

  [middle - out * before] + far_side + [middle - back * past]
}

test "a stroke that closes at a tip has few knots, and no curl under 30 units" (seed: u64) {
  set_time_limit(3m)
  var dice = random.new(seed)
  (before, past) = (38.0 * dice.float() - 10.0, 38.0 * dice.float() - 10.0)
  trail = any_pointed(edit dice, before, past)
  if trail[0].distance_to(trail[trail.size - 1]) >= 28.0 { return }
  outline = drawn(trail, [0.8, 1.3, 3.5][dice.below(3)]) else panic("it's long enough")
  if outline.is_loop { expect outline.knots.size <= 20 and shows_only_red(outline) }
}

test "a curl at a stroke's start stays if it's 30 units across or more" {
  (length, stays) = each((20, false), (28, false), (31, true), (60, true))
  trail = [(-0.1, -F64(length)), (0.1, 300.0), (-0.1, 300.0), (0.1, -F64(length))].map(
    ((lean, y)) => middle + Vector { x: lean * y.abs(), y }
  )
  outline = drawn(trail, each(0.8, 1.3)) else panic("it's long enough")
  expect outline.is_loop and shows_only_red(outline) == not stays
}

test "a stroke gets no curl from a hook at its start, or from ending just beside its first side" {
  points: List<(Int, Int)> = each(
    [(605, 210), (600, 200), (761, 500), (627, 500), (596, 188)].list(),
    [(600, 200), (630, 500), (476, 500), (610, 215)].list(),
  )

  trail = points.map(((x, y)) => Vector { x: F64(x), y: F64(y) })
  outline = drawn(trail, 1.291) else panic("it's long enough")
  path = Curve.of(outline).samples.map(it => it.point)
  expect outline.is_loop and form_of_ring(path[..path.size - 1]) == :outline
}

test "a figure of eight keeps both its halves" {
  eight = fit([(300, 300), (300, 500), (900, 300), (900, 500), (302, 301)]) else panic("no line")
  expect eight.is_loop and not shows_only_red(eight)
  expect eight.knots.any(knot => knot.x < 310) and eight.knots.any(knot => knot.x > 890)
}

// A circle that's drawn clockwise, and then `overshoot` farther. The lengths are in pixels.
fn fit_circle(diameter: Int, overshoot: Int, pixel: F64 = 1.0) -> Line {
  radius = F64(diameter) / 2.0
  trail = List.filled_by(201, step => {
    angle = (tau + F64(overshoot) / radius) * F64(step) / 200.0
    middle + Vector { x: angle.cos(), y: angle.sin() } * (radius * pixel)
  })

  drawn(trail, pixel) else panic("it's long enough")
}

// Whether a line is a loop that goes clockwise round the middle of the page, and never turns back.
fn goes_once_round(it: Line) -> Bool {
  spokes = Curve.of(it).samples.map(sample => sample.point - middle)
  steps = List.filled_by(spokes.size - 1, at => {
    spokes[at].dot(spokes[at + 1].turned_left()).atan2(spokes[at].dot(spokes[at + 1]))
  })

  it.is_loop and steps.all(step => step >= 0.0) and steps.sum().is_near(tau, 0.001)
}

test "a small circle closes" { expect goes_once_round(fit_circle(24, 0)) }

test "a circle that overshoots a long way doesn't double back" {
  expect goes_once_round(fit_circle(100, 75))
}

type Diameter = Int where 14 <= it <= 200
type Overshoot = Int where -3 <= it <= 100

test "a circle of any size closes, and goes round just once" (
  diameter: Diameter,
  wanted: Overshoot,
) {
  overshoot = min(wanted, diameter)
  ring = fit_circle(diameter, overshoot, pixel: each(1.3, 3.5))

  // A stroke that goes on much farther may be meant as a spiral, and needn't close.
  if overshoot <= 60 or ring.is_loop { expect goes_once_round(ring) }
}

type Near = Int where 0 <= it <= 30

test "a small scribble's knots stay within it" (spots: [(Near, Near); 5]) {
  knots = knots_of(spots.map(((x, y)) => (100 + x, 100 + y)))
  expect knots.all(((x, y)) => 100 <= x <= 130 and 100 <= y <= 130)
}
