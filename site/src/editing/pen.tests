import math { tau }
import ../testing/colors { blue, yellow }
import ../testing/figures { clear_bank }

const solid = Tint { color: yellow }

test "a new layer makes the left color Clear, unless the pen has some already" {
  other = Tint { color: blue }
  (left, right, wanted) = each((other, solid, clear), (other, clear, other), (clear, solid, clear))
  var pen = Pen { left, right }
  pen.ready_for_new_layer()
  expect pen == Pen { left: wanted, right }
}

// Negative turns go counterclockwise.
fn arc(turns: F64, radius: F64) -> List<Vector> {
  List.filled_by(101, step => {
    angle = tau * turns * F64(step) / 100.0
    Vector { x: 600.0 + radius * angle.cos(), y: 400.0 + radius * angle.sin() }
  })
}

test "a stroke that closes has its one Clear color outside, whichever way round it goes" {
  pen = each(Pen { left: clear, right: solid }, Pen { left: solid, right: clear })
  (turns, outside, inside) = each((1.0, Side.left, Side.right), (-1.0, Side.right, Side.left))
  ring = pen.finished_line(arc(turns, each(8.0, 100.0)), 1.0) else panic("it's long enough")
  expect ring.is_loop and ring.bank(outside) == clear_bank and ring.bank(inside) == Bank.of(yellow)
}

test "any other stroke has the pen's colors on the pen's sides" {
  (left, right, turns) = each(
    (solid, clear, 0.8),
    (clear, solid, -0.8),
    (solid, Tint { color: blue }, 1.0),
    (solid, Tint { color: blue }, -1.0),
  )

  drawn = Pen { left, right }.finished_line(arc(turns, 100.0), 1.0) else panic("it's long enough")
  expect drawn.left == Bank.of_tint(left) and drawn.right == Bank.of_tint(right)
}
