// A pixel of the picture follows from that same pixel of each film, and from nothing else.
import ../film { Film }
import ../picture { seen_through }

// If two stacks show the same up to some depth, and have the same films from there on, then they
// show the same.
pub proof fn same_in_front(a: [Film], b: [Film], a_depth: Size, b_depth: Size, cell: Size) {
  require a_depth <= a.size, b_depth <= b.size, a[a_depth..] == b[b_depth..]

  claim if seen_through(a[..a_depth], cell) == seen_through(b[..b_depth], cell) {
    seen_through(a, cell) == seen_through(b, cell)
  }

  if a_depth < a.size {
    same_in_front(a[..a.size - 1], b[..b.size - 1], a_depth, b_depth, cell)
  }
}
