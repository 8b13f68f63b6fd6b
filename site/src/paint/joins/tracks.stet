// The tracks of a layer's lines, filed by place, so that what's near a join is quick to find.
import ../../drawing/line { page_height, page_width }
import ../grid { Point, fine_per_unit }
import ../pieces { Piece }
import ./contact { touches }
import ./track { End, Leg, Track, is_track_for, track_of }

const bin_size = 8 * fine_per_unit
const bin_columns = page_width * fine_per_unit / bin_size + 1
const bin_rows = page_height * fine_per_unit / bin_size + 1

// Each bin is a square of the page, and lists the legs that may be in it.
pub type Tracks { pub readonly all: List<Track>, bins: List<List<Leg>> }
  claim @bins.size == bin_columns * bin_rows
  claim every bin in @bins {
    every leg in bin { has_leg(@all, leg) }
  }

pub spec fn has_leg(all: [Track], leg: Leg) -> Bool {
  leg.line < all.size and leg.at + 1 < all[leg.line].size
}

pub fn Tracks.of(drawn: [List<Piece>]) -> Tracks {
  proved require every pieces in drawn { pieces.size > 0 }
  claim result.all.size == drawn.size and every line, pieces in drawn {
    is_track_for(pieces, result.all[line])
      and result.tip(End { line, is_last: false }) == pieces[0].start
      and result.tip(End { line, is_last: true }) == pieces[pieces.size - 1].end
  }

  all = drawn.map(pieces => track_of(pieces))
  var bins = List.filled(bin_columns * bin_rows, List<Leg>())
  for line, track in all { file(edit bins, line, track, 0, track.size - 1) }

  Tracks { all, bins }
}

// Files the legs between two points of a track. They may still be listed where they were before.
fn file(edit bins: [List<Leg>], line: Size, track: [Point], from: Size, to: Size) {
  proved require bins.size == bin_columns * bin_rows, to < track.size
  claim every index, bin in bins {
    every leg in bin {
      (old bins)[index].has(leg) or (leg.line == line and leg.at < to)
    }
  }

  for at in from..to {
    (first, last) = corner_bins(track[at..at + 2])
    for row in first.row..=last.row {
      for column in first.column..=last.column {
        bins[row * bin_columns + column].push(Leg { line, at })
      }
    }
  }
}

data Bin { column: Int, row: Int }

// The first and last of the bins that a shape may be in. If it's off the page, they're out of
// order.
fn corner_bins(shape: [Point]) -> (Bin, Bin) {
  claim 0 <= result.0.column and result.1.column < bin_columns
  claim 0 <= result.0.row and result.1.row < bin_rows

  var first = Bin { column: bin_columns, row: bin_rows }, last = Bin { column: -1, row: -1 }
  for point in shape {
    (column, row) = (point.x.floor_div(bin_size), point.y.floor_div(bin_size))
    first = Bin { column: min(first.column, max(column, 0)), row: min(first.row, max(row, 0)) }
    last = Bin {
      column: max(last.column, min(column, bin_columns - 1)),
      row: max(last.row, min(row, bin_rows - 1)),
    }
  }

  (first, last)
}

// A line's track, starting from one of its ends.
pub fn Tracks.inward(self, end: End) -> Track {
  proved require end.line < @all.size

  if end.is_last { @all[end.line].reversed() } else { @all[end.line] }
}

// Where a track starts or stops.
pub spec fn Tracks.tip(self, end: End) -> Point? {
  track = try @all.get(end.line)
  track[if end.is_last { track.size - 1 } else { 0 }]
}

// Whether the tracks are those of the same lines, however their points have moved.
pub spec fn Tracks.matches(self, other: Tracks) -> Bool {
  @all.size == other.all.size and every line, track in @all { track.size == other.all[line].size }
}

// Replaces the points at one end of a track. They're given from that end inward.
pub fn Tracks.reroute(edit self, end: End, points: [Point]) {
  proved require end.line < @all.size, 0 < points.size < @all[end.line].size
  claim @matches(old self) and @tip(end) == points[0]
  claim every other: End { other == end or @tip(other) == (old self).tip(other) }

  track = @all[end.line]
  first = if end.is_last { track.size - points.size } else { 0 }
  rerouted: Track = if end.is_last {
    track[..first] + points.reversed()
  } else {
    points + track[points.size..]
  }

  file(edit @bins, end.line, rerouted, max(first - 1, 0), min(first + points.size, track.size - 1))
  @all[end.line] = rerouted
}

pub fn Tracks.ends_of(self, leg: Leg) -> [Point; 2] {
  proved require has_leg(@all, leg)

  [@all[leg.line][leg.at], @all[leg.line][leg.at + 1]]
}

// Whether `test` holds for any leg that touches a convex shape on the page. It may be asked about a
// leg more than once, but never about one of no length.
pub fn Tracks.any_touching(self, shape: [Point], test: fn(Leg) -> Bool) -> Bool {
  (first, last) = corner_bins(shape)
  for row in first.row..=last.row {
    for column in first.column..=last.column {
      for leg in @bins[row * bin_columns + column] {
        ends = @ends_of(leg)
        if ends[0] != ends[1] and touches(shape, ends) and test(leg) { return true }
      }
    }
  }

  false
}

// This may list a leg more than once.
pub fn Tracks.touching(self, shape: [Point]) -> List<Leg> {
  claim every leg in result { has_leg(@all, leg) }

  var found = List<Leg>()
  _ = @any_touching(shape, leg => {
    found.push(leg)
    false
  })

  found
}
