// What layers look like, one in front of another.
import ../drawing/bank { Bank, Stop }
import ../drawing/line { Knot, Line, Softness }
import ../testing/colors { blue, levels_apart, red, white, yellow }
import ../testing/figures { box, clear_bank, cleared, horizon, plain, square, through }
import ../testing/pictures { color_in, stacked }
import ./color { Color, rgb }
import ./grid { Grid, draft_grid, finished_grid }
import ./picture { Picture, film_of, paper, picture_from, pixel }

test "a square hides the horizon behind it, and leaves the rest as it was" {
  set_time_limit(120s)
  picture = stacked([[horizon], [square]])
  for y in 0..800 {
    for x in 0..1200 {
      is_in_square = 300 <= x < 500 and 400 <= y < 600
      expect color_in(picture, x, y)
        == if is_in_square { yellow } else if y < 500 { blue } else { red }
    }
  }

  expect stacked([[square], [horizon]]) == stacked([[horizon]])
}

test "yellow that fades to Clear is green over blue, and pale over the paper" {
  set_time_limit(120s)
  fading = [
    Line { ..through([(300, 0), (300, 800)], left: yellow), right: clear_bank },
    Line { ..through([(900, 0), (900, 800)]), left: clear_bank, right: clear_bank },
  ].list()

  (behind, color, middle) =
    each((plain(blue), blue, rgb(0x66b95b)), (List<Line>(), paper, rgb(0xfbe76a)))
  picture = stacked([behind, fading])
  expect levels_apart(color_in(picture, 600, 400), middle) <= 4
  expect color_in(picture, 100, 400) == color and color_in(picture, 1000, 400) == color
}

test "a soft loop that's dark inside and Clear outside casts a shadow" {
  set_time_limit(120s)
  picture = stacked([plain(white), [Line { ..box(300, 400, 500, 600, rgb(0)), softness: 30 }]])
  for (x, gray) in [(280, 183), (300, 79), (320, 21)] {
    expect levels_apart(color_in(picture, x, 500), rgb(u32(gray * 0x010101))) <= 4
  }

  expect levels_apart(color_in(picture, 1100, 500), white) <= 1
}

type Step = Int where 0 <= it <= 32
data Doodle { points: [(Step, Step); 3], is_loop: Bool, softness: Softness?, stops: [Stop; 4] }

fn Doodle.line(self) -> Line {
  Line {
    knots: @points.map(((x, y)) => Knot { x: 37 * x, y: 25 * y }),
    is_loop: @is_loop,
    left: Bank { stops: @stops[..2].list() },
    right: Bank { stops: @stops[2..].list() },
    softness: @softness else 0,
  }
}

fn lines_of(doodles: [Doodle]) -> List<Line> { doodles.map(Doodle.line) }

const coarse = Grid { cell_size: 40_000 }

test "a layer with nothing but Clear changes no byte, wherever it is" (layers: [[Doodle; 2]; 3]) {
  [back, middle, front] = layers.map(it => lines_of(it)) else panic("there are three")
  unseen = middle.map(it => Line { ..it, left: clear_bank, right: clear_bank })
  expect stacked([unseen, back, unseen, [], front, unseen], coarse)
    == stacked([back, front], coarse)
}

test "nothing shows through a layer with no Clear" (layers: [[Doodle; 2]; 3]) {
  [back, middle, front] = layers.map(it => lines_of(it)) else panic("there are three")
  var solid = middle + [horizon]
  for edit it in solid {
    for edit stop in it.left.stops { stop.clearness = 0 }
    for edit stop in it.right.stops { stop.clearness = 0 }
  }

  expect stacked([back, solid, front], coarse) == stacked([solid, front], coarse)
}

test "the order of each layer's lines makes no difference" (layers: [[Doodle; 3]; 2]) {
  expect stacked(layers.map(it => lines_of(it)), coarse)
    == stacked(layers.map(it => lines_of(it).reversed()), coarse)
}

test "a shape's edge is as smooth against the layer behind as against its own outer color" {
  set_time_limit(120s)
  corners = [(310, 120), (905, 333), (480, 700)]
  shape = Line { ..through(corners, left: blue, right: yellow), is_loop: true }
  picture = stacked([plain(blue), [cleared(shape)]], draft_grid)
  expect picture == stacked([[shape]], draft_grid)
  expect Set.of(picture.bytes).size > 100
}
