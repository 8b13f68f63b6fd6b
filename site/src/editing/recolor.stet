// Changes to the colors along a line.
import ../drawing/bank { Along, Bank, Stop, gap_between, line_end }
import ../drawing/curve { Curve }
import ../drawing/line { Line }
import ../paint/tint { Tint }

// What the Recolor tool puts on a bank.
pub data Brush { tint: Tint, covers_whole_side: Bool = false }

// Colors one place of a bank, and returns the index of its stop. A stop that's within `reach` is
// used again, so that stops don't pile up.
pub fn Brush.dab(self, edit colors: Bank, along: Along, reach: Int, is_loop: Bool) -> Size {
  claim colors.stops.get(result).map(Stop.tint) == @tint

  if @covers_whole_side {
    colors = Bank.of_tint(@tint)
    return 0
  }

  nearest = colors.nearest_stop(along, is_loop)
  is_in_reach =
    colors.stops.size > 1 and gap_between(colors.stops[nearest].along, along, is_loop) <= reach
  index = if is_in_reach { nearest } else { add_stop(edit colors, along, is_loop) }
  colors.stops[index].recolor(@tint)
  index
}

// Adds a stop that has the color that's already there, and returns its index.
pub fn add_stop(edit colors: Bank, along: Along, is_loop: Bool) -> Size {
  tint = colors.paint_at(along, is_loop).tint()

  // A bank of one color has a single stop. That's split to either side first, or a new color would
  // take over everything beyond it. A loop's far side is left free, since that's where shade goes.
  if colors.stops.size == 1 {
    quarters: List<Along> = [1, 3].map(count => (along + count * line_end / 4) % line_end)
    places: List<Along> = if is_loop { quarters } else { [0, line_end] }
    kept = places.filter(place => (place - along).abs() > line_end / 20)
    colors = Bank { stops: kept.map(place => Stop.of(place, tint)) }
  }

  colors.stops.push(Stop.of(along, tint))
  colors.stops.size - 1
}

// A loop with just one Clear bank is closed with that outside, so this says whether to swap them.
pub fn has_clear_only_inside(it: Line) -> Bool {
  it.is_loop
    and it.left.is_clear() != it.right.is_clear()
    and it.right.is_clear() == Curve.of(it).is_clockwise()
}

// The middle of the longest stretch that has no stop.
pub fn roomiest_place(colors: Bank) -> Along {
  if colors.stops.size == 1 { return line_end / 2 }
  marks = (colors.stops.map(stop => Int(stop.along)) + [0, line_end]).sorted()
  gaps = List.filled_by(marks.size - 1, at => (marks[at], marks[at + 1]))
  (start, end) = gaps.max_by(((from, to)) => to - from) else (0, line_end)
  (start + end) / 2
}
