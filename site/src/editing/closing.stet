// Drops the twist that a stroke gets by running past its start. A ring is a trail that has closed,
// so its last point leads on to its first.
import ../drawing/segment { meeting_of }
import ../drawing/vector { Vector }

// This is in page units. A twist at a ring's start that's any smaller is a slip of the hand.
pub const smallest_twist = 30.0

// The ring, less any small twists at its start. There's no answer if it has none.
pub fn untwisted(ring: [Vector]) -> List<Vector>? {
  var rest = try without_a_twist(ring)
  while without_a_twist(rest) is some(less) { rest = less }
  rest
}

fn without_a_twist(ring: [Vector]) -> List<Vector>? {
  steps = List
    .filled_by(ring.size, at => (at, [ring[at], ring[(at + 1) % ring.size]]))
    .filter(((_, ends)) => ends.any(end => end.distance_to(ring[0]) < smallest_twist))
  for (earlier, first) in steps {
    for (later, second) in steps {
      if not (1 < later - earlier < ring.size - 1) { continue }
      crossing = meeting_of(first, second) else continue

      // A crossing parts the ring in two, and the twist is the shorter.
      between = [crossing] + ring[earlier + 1..later + 1]
      around = ring[..earlier + 1] + [crossing] + ring[later + 1..]
      (twist, rest) = if between.size < around.size { (between, around) } else { (around, between) }
      if twist.all(a => twist.all(b => a.distance_to(b) < smallest_twist)) { return rest }
    }
  }

  none
}
