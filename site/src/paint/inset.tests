import ../drawing/line { Line }
import ../testing/figures { circle, through }
import ../testing/measures { turn }
import ./pieces { pieces_of }

fn inset_of_loop(corners: [(Int, Int)]) -> Inset {
  pieces_of(Line { ..through(corners), is_loop: true })[0].inset
}

test "a smaller loop lies further in, on whichever bank is its inner one" {
  (small, large) = (circle(600, 400, 99), circle(100, -50, 100))
  expect pieces_of(small)[0].inset > pieces_of(large)[0].inset > 0
  expect pieces_of(Line { ..small, knots: small.knots.reversed() })[0].inset
    == -pieces_of(small)[0].inset
}

test "loops of the same area tie, whatever their shapes" {
  expect inset_of_loop([(0, 0), (60, 0), (60, 70), (0, 70)])
    == inset_of_loop([(500, 3), (620, 3), (537, 73)])
}

test "a loop that crosses itself, goes round twice or has a spike stays where it's drawn" {
  expect inset_of_loop([(0, 0), (90, 90), (90, -30), (0, 30)]) == 0
  expect inset_of_loop([(0, 0), (90, 0), (0, 90), (0, 0), (90, 0), (0, 90)]) == 0
  expect inset_of_loop([(0, 0), (150, 0), (90, 0), (0, 90)]) == 0
  expect inset_of_loop([(0, 0), (90, 0), (0, 90), (0, 150)]) == 0
}

type Step = Int where 0 <= it <= 12

test "a loop of five sides is inset just if no two of them cross" (steps: [(Step, Step); 5]) {
  corners = steps.map(((x, y)) => (97 * x, 61 * y))
  var is_crossed = false
  for at in 0..5 {
    [a, b, c, d] = [0, 1, 2, 3].map(ahead => corners[(at + ahead) % 5]) else panic("there are four")

    // With three corners in line, sides may only touch, which touching.tests tries.
    if turn(a, b, c) == 0 or turn(a, b, d) == 0 { return }
    if turn(a, b, c) * turn(a, b, d) < 0 and turn(c, d, a) * turn(c, d, b) < 0 { is_crossed = true }
  }

  expect (inset_of_loop(corners) == 0) == is_crossed
}
