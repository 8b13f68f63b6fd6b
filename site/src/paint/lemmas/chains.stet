// Lines that meet end to end make one unbroken run of rails.
import ../grid { Point }
import ../joins/joins { tip_of }
import ../joins/track { End }
import ../pieces { Piece }
import ./fences { Post, Rail, is_tight, meets }

// One line of a chain, which may be followed from either end.
pub spec data Stroke { line: Size, is_forward: Bool }

pub spec fn Stroke.entry(self) -> End { End { line: @line, is_last: not @is_forward } }
pub spec fn Stroke.exit(self) -> End { End { line: @line, is_last: @is_forward } }

// `all` has each line's pieces.
pub spec fn rails_of(chain: [Stroke], all: [List<Piece>]) -> [Rail] {
  last = chain.last() else return []
  rails_of(chain[..chain.size - 1], all) + rails_along(all.get(last.line) else [], last.is_forward)
}

spec fn rails_along(pieces: [Piece], is_forward: Bool) -> [Rail] {
  if is_forward {
    pieces.map(piece => Rail { start: piece.start, end: piece.end, from: 0, to: 1 })
  } else {
    pieces.reversed().map(piece => Rail { start: piece.start, end: piece.end, from: 1, to: 0 })
  }
}

// Whether some rails go from one point to another along hard pieces, with no break.
pub spec fn runs_between(rails: [Rail], from: Point?, to: Point?, pieces: [Piece]) -> Bool {
  start = from else return false
  end = to else return false
  rails.size > 0
    and every rail in rails {
      0 <= rail.from <= 1 and 0 <= rail.to <= 1 and is_tight(rail, pieces)
    }
    and every at in 1..rails.size { meets(rails[at - 1], rails[at], 1) }
    and rails[0].post(rails[0].from, 1) == Post { x: start.x, y: start.y }
    and rails[rails.size - 1].post(rails[rails.size - 1].to, 1) == Post { x: end.x, y: end.y }
}

pub spec fn is_a_wall(line: [Piece], pieces: [Piece]) -> Bool {
  line.size > 0
    and every at in 1..line.size { line[at - 1].end == line[at].start }
    and every piece in line { piece.softness == 0 and pieces.has(piece) }
}

pub proof fn a_chain_has_no_break(chain: [Stroke], all: [List<Piece>], pieces: [Piece]) {
  require chain.size > 0
  require every stroke in chain {
    stroke.line < all.size and is_a_wall(all[stroke.line], pieces)
  }

  require every at in 1..chain.size {
    tip_of(all, chain[at - 1].exit()) == tip_of(all, chain[at].entry())
  }

  claim runs_between(
    rails_of(chain, all),
    tip_of(all, chain[0].entry()),
    tip_of(all, chain[chain.size - 1].exit()),
    pieces,
  )

  last = chain[chain.size - 1]
  prove runs_between(
    rails_along(all[last.line], last.is_forward),
    tip_of(all, last.entry()),
    tip_of(all, last.exit()),
    pieces,
  )
  if chain.size > 1 { a_chain_has_no_break(chain[..chain.size - 1], all, pieces) }
}
