// The lines by themselves on plain paper, before their colors have spread.
import ../drawing/bank { line_end }
import ../drawing/curve { Curve }
import ../drawing/line { Line, Side, page_height, page_width }
import ../drawing/vector { Vector }
import ../paint/tint { Tint }
import ./marks { points_text }
import ./studio
import ./styles { css_color }

const bank_width = 7.0

pub view BareLines() {
  <svg class="bare" viewBox="0 0 {page_width} {page_height}" role="img" aria-label="The bare lines">
    for index, each_line in studio.showing.flatten() key index { <BareLine shown={each_line}/> }
  </svg>
}

view BareLine(shown: Line) {
  live path = Curve.of(shown)

  <polyline
    class="edge"
    points={points_text(@path.samples.map(sample => sample.point))}
    stroke-width={2.0 * bank_width + 1.5}
  />
  for side in Side.all {
    if shown.bank(side).stops.any(stop => stop.clearness > 0) { <Checks path={@path} side={side}/> }
    for index, stripe in stripes(shown, @path, side) key index {
      <polyline
        points={points_text(stripe.points)}
        stroke="{css_color(stripe.shade.color)}"
        stroke-opacity={stripe.shade.opacity()}
        stroke-width={bank_width}
      />
    }
  }
}

// These show through wherever a bank is Clear.
view Checks(path: Curve, side: Side) {
  live points = points_text(bank_points(path, side))

  <polyline class="dark-checks" points={@points} stroke-width={bank_width}/>
  <polyline
    class="light-checks"
    points={@points}
    stroke-width={bank_width}
    stroke-dasharray={bank_width}
  />
}

fn bank_points(path: Curve, side: Side) -> List<Vector> {
  places = [path.place_in_piece(1, 0.0)]
    + List.filled_by(path.samples.size - 1, at => path.place_in_piece(at + 1, 1.0))
  places.map(place => place.beside(side, bank_width / 2.0))
}

// A stroke can have only one color, so a bank is drawn as a row of short ones.
data Stripe { shade: Tint, points: List<Vector> }

const stripe_count = 64

fn stripes(shown: Line, path: Curve, side: Side) -> List<Stripe> {
  var found = List<Stripe>()
  for index in 1..path.samples.size {
    (start, end) = (path.place_in_piece(index, 0.0), path.place_in_piece(index, 1.0))
    along = start.along * stripe_count / line_end * line_end / stripe_count
    shade = shown.bank(side).paint_at(along, shown.is_loop).tint()

    // Each stripe runs a piece into the next, so that no seam shows between them.
    if edit found.last() is some(last) { last.points.push(end.beside(side, bank_width / 2.0)) }
    if found.last()?.shade != shade {
      found.push(Stripe {
        shade,
        points: [start, end].map(it => it.beside(side, bank_width / 2.0)),
      })
    }
  }

  found
}
