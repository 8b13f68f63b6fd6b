// Works out which side of a path is which, where it crosses itself or doubles back. A path's step
// `at` goes from that point to the next, and no step is of no length.
import ../../drawing/line { Side }
import ../../drawing/segment { rightward_crossing }
import ../../drawing/vector { Vector }
import ../grid { Fine, Point }
import ../pieces { position_of }
import ./contact { cut_across, longest_step, offsets_from, span_between, squared_distance, touches }

// For each step, its two ends and the places where others meet it, in order.
pub fn cuts_in(path: [Point]) -> List<List<Point>> {
  claim result.size == max(path.size - 1, 0)

  longest = longest_step(path)
  List.filled_by(max(path.size - 1, 0), at => {
    step = [path[at], path[at + 1]]
    var cuts = step.list()
    for other in steps_near(path[at], path, longest) {
      if not touches(step, other) { continue }
      cuts.append(other.filter(end => touches(step, [end])))
      if crossing_of(step, other) is some(point) { cuts.push(point) }
    }

    cuts.sort_by(point => (point == step[1], squared_distance(step[0], point)))
    cuts.dedup()
    cuts
  })
}

// This has every step that comes within one step of a point, and a few more.
fn steps_near(point: Point, path: [Point], longest: Int) -> List<[Point; 2]> {
  proved require longest > 0

  var found = List<[Point; 2]>(), at = 0
  while at < path.size - 1 {
    steps_away = span_between(path[at], point) / longest
    if steps_away <= 2 { found.push([path[at], path[at + 1]]) }
    at += max(steps_away - 2, 1)
  }

  found
}

// A step with this many points exactly on it has one that's near enough to any crossing.
const many_points = 100

// The crossing is kept exactly on one of the steps if it can be, since another line may lie along
// that.
fn crossing_of(a: [Point; 2], b: [Point; 2]) -> Point? {
  if not cut_across(a, b) { return none }
  is_on_a = (points_on(a), a[0].x, a[0].y) > (points_on(b), b[0].x, b[0].y)
  ([start, end], across) = if is_on_a { (a, b) } else { (b, a) }
  (from, to) = offsets_from(across, [start, end])
  var part = i128(from.abs())
  var whole = part + to.abs()
  count = points_on([start, end])
  if count >= many_points { (part, whole) = (part * count / whole, i128(count)) }
  Point {
    x: try Fine.of(start.x + ((end.x - start.x) * part).floor_div(whole)),
    y: try Fine.of(start.y + ((end.y - start.y) * part).floor_div(whole)),
  }
}

fn points_on(step: [Point; 2]) -> Int { (step[1].x - step[0].x).gcd(step[1].y - step[0].y) }

// For each step, the sides of the whole path that its left and its right face. The path has to be
// cut already. There's no answer if it starts or stops in the midst of a tangle.
//
// This walks along just to the left of the path, and counts how many more times it has gone over
// the path to the right than to the left.
pub fn sides_faced(path: [Point]) -> List<(Side, Side)>? {
  claim if result is some(sides) { sides.size == path.size - 1 }

  if path.size < 2 { return none }
  longest = longest_step(path)
  var sides = List<(Side, Side)>(), count = i128(0), walker = beside(path[0], path[1], :left)
  for at in 0..path.size - 1 {
    near = steps_near(path[at], path, longest)
    (left, right) = (beside(path[at], path[at + 1], :left), beside(path[at], path[at + 1], :right))
    count += rightward_crossings(walker, left, near)
    walker = left
    sides.push((side_after(count), side_after(count + rightward_crossings(left, right, near))))
  }

  plain = (Side.left, Side.right)
  if sides.first() == plain and sides.last() == plain { sides } else { none }
}

fn side_after(count: i128) -> Side {
  if count > 0 { :right } else { :left }
}

// This is closer than two steps can pass without meeting. It's far less than a fine unit, which is
// why the walk can't be in whole numbers.
const hair = 1e-8

fn beside(start: Point, end: Point, side: Side) -> Vector {
  (from, to) = (position_of(start), position_of(end))
  (from + to) / 2.0 + (to - from).unit().turned_left() * (if side == :left { hair } else { -hair })
}

fn rightward_crossings(from: Vector, to: Vector, steps: [[Point; 2]]) -> Int {
  steps.sum(step => rightward_crossing([from, to], [position_of(step[0]), position_of(step[1])]))
}
