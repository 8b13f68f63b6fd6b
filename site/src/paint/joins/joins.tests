// What joined lines look like.
import ../../drawing/bank { Bank, Stop }
import ../../testing/colors { blue, red, white, yellow }
import ../../testing/figures { circle, east_from, plain, square_of_strokes, through, west_half }
import ../../testing/pictures { color_in, stacked }
import ../grid { Grid, Point, draft_grid, finished_grid }
import ../picture { Picture }
import ../pieces { all_pieces }

// Whether it's exactly yellow from 12 units inside that square, and blue from 12 units outside it.
fn shows_the_square(picture: Picture) -> Bool {
  for y in 0..800 {
    for x in 0..1200 {
      depth = min(min(x - 400, 799 - x), min(y - 200, 599 - y))
      if depth >= 12 and color_in(picture, x, y) != yellow { return false }
      if depth < -12 and color_in(picture, x, y) != blue { return false }
    }
  }

  true
}

test "a square of four strokes holds its paint, whether they stop short or run past" {
  set_time_limit(120s)
  expect shows_the_square(stacked([plain(blue), square_of_strokes(each(-4, 8))]))
}

test "two halves of a horizon paint as one, from 12 units apart" {
  set_time_limit(120s)
  grid = each(draft_grid, finished_grid)
  expect stacked([[west_half, east_from(606)]], grid)
    == stacked([[through([(0, 400), (1200, 400)], blue, red)]], grid)
}

test "each line keeps its own colors, right up to the join" {
  fading = Bank { stops: [Stop { along: 0, color: white }, Stop { along: 9900, color: blue }] }
  lines = [Line { ..west_half, left: fading }, through([(1200, 408), (602, 408)], yellow, white)]
  for at, pieces in joined_pieces(lines) {
    var (painted, drawn) =
      (pieces.map(it => (it.left, it.right)), pieces_of(lines[at]).map(it => (it.left, it.right)))
    painted.dedup()
    drawn.dedup()
    expect painted == drawn
    expect pieces[pieces.size - 1].end == Point { x: 598_000, y: 404_000 }
  }
}

test "ends on either side of a ring take no color across it" {
  set_time_limit(120s)
  ring = circle(700, 400, 100, inside: yellow, outside: white)
  inner = through([(609, 400), (700, 400)], yellow, yellow)
  picture = stacked([[through([(0, 400), (598, 400)], blue, red), ring, inner]])
  expect [(604, 395), (604, 405), (750, 400)].all(((x, y)) => color_in(picture, x, y) == yellow)
}
