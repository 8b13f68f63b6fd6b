// Pieces that lie exactly on each other meet a link at the same depth, and lean the same way.
import ../geometry { crosses, depth, lean, lies_along, rise, run, turn }
import ../grid { Grid, Link }
import ../pieces { Piece }

pub proof fn meet_a_link_together(a: Piece, b: Piece, link: Link, grid: Grid) {
  require crosses(a.start, a.end, link, grid), crosses(b.start, b.end, link, grid)
  require lies_along(b, a)

  claim depth(a, link, grid) == depth(b, link, grid) and lean(a, link) == lean(b, link)

  center = grid.center(link.from)
  prove (a.end.x - a.start.x) * (b.end.y - b.start.y)
    == (a.end.y - a.start.y) * (b.end.x - b.start.x)
  prove turn(a.start, a.end, center) * run(b, link) == turn(b.start, b.end, center) * run(a, link)
  same_quotient(
    turn(a.start, a.end, center).abs(),
    run(a, link).abs(),
    turn(b.start, b.end, center).abs(),
    run(b, link).abs(),
  )
  same_quotient(rise(a, link), run(a, link), rise(b, link), run(b, link))
}

proof fn same_quotient(a: Int, b: Int, c: Int, d: Int) {
  require b != 0, d != 0, a * d == c * b

  claim a * (1 << 30) / b == c * (1 << 30) / d
}
