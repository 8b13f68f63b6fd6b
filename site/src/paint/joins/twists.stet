// Joined lines can still cross or double back near their join, if they end in a flick or no bend
// could part them. Such a twist lies to one side of the lines, and would show both their colors
// there. So each of its banks takes the color of the side that it faces. No wall is taken away, so
// whatever is sealed against the twist stays sealed.
import ../grid { Point }
import ../pieces { Piece }
import ../pigment { Paint }
import ../tint { fully_clear }
import ./bends { points_beside }
import ./contact { is_untangled, is_within }
import ./ends { Join }
import ./facings { Facing }
import ./tangles { cuts_in, sides_faced }
import ./track { End, Leg, Track, counted_from, middle_of }

// A twist may go this far from its join, and further for as long as the lines run side by side.
const widest_twist = 30

// A part of the way along the first line to the join, and on along the second. That way may go
// against the direction that a line was drawn in.
pub data Step { leg: Leg, is_forward: Bool, start: Point, end: Point, facing: Facing = Facing {} }

fn Step.reversed(self) -> Step {
  Step {
    leg: @leg,
    is_forward: not @is_forward,
    start: @end,
    end: @start,
    facing: @facing.reversed(),
  }
}

// The steps in and round a join's twist, if it has one that can be hidden. Each line's go the way
// that it was drawn. The tracks start from the join, and `drawn` has each line's pieces.
pub fn twist_at(join: Join, first: Track, second: Track, drawn: [List<Piece>]) -> List<Step> {
  proved require join.first.line < drawn.size, join.second.line < drawn.size
  proved require every pieces in drawn { pieces.size > 0 }

  are_side_by_side = points_beside(first, second) >= points_near(first)
  if is_retraced(paints_at(join.first, drawn), paints_at(join.second, drawn), are_side_by_side) {
    return []
  }

  whole = steps_through(join, first, second)
  if is_untangled(path_of(whole)) { return [] }
  var steps = cut_where_they_meet(whole)
  sides = sides_faced(path_of(steps)) else return []
  for at, edit step in steps {
    step.facing = Facing { left: sides[at].0, right: sides[at].1 }
  }

  steps.filter(step => step.is_forward)
    + steps.filter(step => not step.is_forward).reversed().map(Step.reversed)
}

// What's on the left and the right of someone who walks to an end.
fn paints_at(end: End, drawn: [List<Piece>]) -> (Paint, Paint) {
  proved require end.line < drawn.size, drawn[end.line].size > 0

  pieces = drawn[end.line]
  (first, last) = (pieces[0], pieces[pieces.size - 1])
  if end.is_last { (last.left, last.right) } else { (first.right, first.left) }
}

// Lines that come to a join with the same colors on the same sides are one stroke that's gone over
// twice, and not two parts of an outline. Their colors face the right way however they cross. If
// they come side by side, it's enough that their colors are more alike that way round.
fn is_retraced(a: (Paint, Paint), b: (Paint, Paint), are_side_by_side: Bool) -> Bool {
  a == b
    or (are_side_by_side
      and contrast(a.0, b.0) + contrast(a.1, b.1) < contrast(a.0, b.1) + contrast(a.1, b.0))
}

fn contrast(first: Paint, second: Paint) -> Int {
  (a, b) = (first.tint(), second.tint())
  (Int(a.color.red) - b.color.red).abs()
    + (Int(a.color.green) - b.color.green).abs()
    + (Int(a.color.blue) - b.color.blue).abs()
    + (Int(a.clearness) - b.clearness).abs() * 255 / fully_clear
}

fn steps_through(join: Join, first: Track, second: Track) -> List<Step> {
  legs = max(legs_in_reach(first, second), legs_in_reach(second, first))
  steps_from(join.first, first, legs).reversed().map(Step.reversed)
    + steps_from(join.second, second, legs)
}

fn legs_in_reach(track: Track, other: Track) -> Size {
  points_beside(track, other, from: points_near(track))
}

fn points_near(track: Track) -> Size {
  track.find_where(point => not is_within(widest_twist, track[0], point)) else track.size
}

fn steps_from(end: End, inward: Track, legs: Size) -> List<Step> {
  List
    .filled_by(min(legs, middle_of(inward)), at => Step {
      leg: Leg { line: end.line, at: counted_from(end, inward, at) },
      is_forward: not end.is_last,
      start: inward[at],
      end: inward[at + 1],
    })
    .filter(step => step.start != step.end)
}

fn path_of(steps: [Step]) -> List<Point> {
  last = steps.last() else return []
  steps.map(step => step.start) + [last.end]
}

fn cut_where_they_meet(steps: [Step]) -> List<Step> {
  var parts = List<Step>()
  for at, cuts in cuts_in(path_of(steps)) {
    for index in 1..cuts.size {
      parts.push(Step { ..steps[at], start: cuts[index - 1], end: cuts[index] })
    }
  }

  parts
}
