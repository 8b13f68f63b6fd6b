// The lines by themselves on plain paper, before their colors have spread.
import ../drawing/bank { line_end }
import ../drawing/curve { Curve }
import ../drawing/line { Line, Side, page_height, page_width }
import ../drawing/vector { Vector }
import ../paint/color { Color }
import ./marks { points_text }
import ./studio

const bank_width = 7.0

pub view BareLines() {
  <svg class="bare" viewBox="0 0 {page_width} {page_height}" role="img" aria-label="The bare lines">
    for index, each_line in studio.showing.flatten() key index { <BareLine shown={each_line}/> }
  </svg>
}

view BareLine(shown: Line) {
  live path = Curve.of(shown)

  <polyline
    class="edge"
    points={points_text(@path.samples.map(sample => sample.point))}
    stroke-width={2.0 * bank_width + 1.5}
  />
  for side in Side.all {
    for index, stripe in stripes(shown, @path, side) key index {
      shade = stripe.shade
      <polyline
        points={points_text(stripe.points)}
        stroke="rgb({shade.red} {shade.green} {shade.blue})"
        stroke-width={bank_width}
      />
    }
  }
}

// A stroke can have only one color, so a bank is drawn as a row of short ones.
data Stripe { shade: Color, points: List<Vector> }

const stripe_count = 64

fn stripes(shown: Line, path: Curve, side: Side) -> List<Stripe> {
  var found = List<Stripe>()
  for index in 1..path.samples.size {
    (start, end) = (path.place_in_piece(index, 0.0), path.place_in_piece(index, 1.0))
    along = start.along * stripe_count / line_end * line_end / stripe_count
    shade = shown.bank(side).paint_at(along, shown.is_loop).color()

    // Each stripe runs a piece into the next, so that no seam shows between them.
    if edit found.last() is some(last) { last.points.push(end.beside(side, bank_width / 2.0)) }
    if found.last()?.shade != shade {
      found.push(Stripe {
        shade,
        points: [start, end].map(it => it.beside(side, bank_width / 2.0)),
      })
    }
  }

  found
}
