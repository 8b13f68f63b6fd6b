// A stroke that runs past its start makes a small loop there, called a curl. This drops it. A ring
// is a trail that has closed, so its last point leads on to its first. The lengths here are in page
// units, so what's dropped doesn't depend on the screen.
import ../drawing/segment { meeting_of }
import ../drawing/vector { Vector }

// A curl that's any smaller is a slip of the hand.
const smallest_kept = 30.0

// Whether a point is near enough to a ring's start to be part of a curl that would be dropped.
pub fn is_by_the_start(point: Vector, ring: [Vector]) -> Bool {
  point.distance_to(ring[0]) < smallest_kept
}

// The ring, less any small curls at its start. There's no answer if it has none.
pub fn uncurled(ring: [Vector]) -> List<Vector>? {
  var rest = try without_a_curl(ring)
  while without_a_curl(rest) is some(less) { rest = less }
  rest
}

fn without_a_curl(ring: [Vector]) -> List<Vector>? {
  steps = List
    .filled_by(ring.size, at => (at, [ring[at], ring[(at + 1) % ring.size]]))
    .filter(((_, ends)) => ends.any(end => is_by_the_start(end, ring)))
  for (earlier, first) in steps {
    for (later, second) in steps {
      if not (1 < later - earlier < ring.size - 1) { continue }
      crossing = meeting_of(first, second) else continue

      // A crossing parts the ring in two, and the curl is the shorter.
      between = [crossing] + ring[earlier + 1..later + 1]
      around = ring[..earlier + 1] + [crossing] + ring[later + 1..]
      (curl, rest) = if between.size < around.size { (between, around) } else { (around, between) }
      if curl.all(a => curl.all(b => a.distance_to(b) < smallest_kept)) { return rest }
    }
  }

  none
}
