// The colors along one side of a line.
import json { Json }
import ../paint/color { Color }
import ../paint/pigment { Paint, mix }
import ../paint/tint { Clearness, Tint }

// A place on a line, from 0 at its start to `line_end`.
pub const line_end = 10_000
pub type Along = Int where 0 <= it <= line_end

// A stop is only partly clear if it was added where a color fades to Clear.
pub data Stop { along: Along, color: Color, clearness: Clearness = 0 }
pub Stop is Ordered
pub Stop is Json

pub fn Stop.of(along: Along, tint: Tint) -> Stop {
  Stop { along, color: tint.color, clearness: tint.clearness }
}

pub fn Stop.recolor(edit self, tint: Tint) { self = Stop.of(@along, tint) }
pub fn Stop.tint(self) -> Tint { Tint { color: @color, clearness: @clearness } }
pub fn Stop.paint(self) -> Paint { Paint.of_tint(@tint()) }

// The stops are in order of age, oldest first, so each keeps its index as it's dragged past
// another.
pub data Bank { stops: List<Stop> } where stops.size >= 1
pub Bank is Ordered
pub Bank is Json

pub fn Bank.of(color: Color) -> Bank { Bank.of_tint(Tint { color }) }
pub fn Bank.of_tint(tint: Tint) -> Bank { Bank { stops: [Stop.of(line_end / 2, tint)] } }

// Between two stops, their paints are mixed. Past the last one, an open line keeps that stop's
// paint, and a loop goes on round to the first.
pub fn Bank.paint_at(self, along: Along, is_loop: Bool) -> Paint {
  claim if @stops.all(stop => stop.tint() == @stops[0].tint()) { result == @stops[0].paint() }
  claim if @stops.all(stop => stop.clearness == 0) { result.clearness == 0 }

  // The bank leaves each place in the newest of its colors there, and arrives in the oldest.
  claim every from, left_in in @stops {
    every to, reached_in in @stops {
      if @is_newest_there(from) and @is_oldest_there(to) {
        @goes_between(left_in, reached_in, along, is_loop, result)
      }
    }
  }

  nearest = @stops.min_by(stop => way_forward(stop.along, along)) else panic("a bank has a stop")
  behind = @stops.last_where(stop => stop.along == nearest.along) else panic("a stop is there")
  ahead = @stops.min_by(stop => way_forward(along, stop.along)) else panic("a bank has a stop")
  if not is_loop and behind.along > along { return ahead.paint() }
  if not is_loop and ahead.along < along { return behind.paint() }
  passed = way_forward(behind.along, along)
  whole = passed + way_forward(along, ahead.along)
  mix(behind.paint(), ahead.paint(), passed, max(whole, 1))
}

spec fn Bank.is_oldest_there(self, index: Size) -> Bool {
  index < @stops.size and every earlier in 0..index { @stops[earlier].along != @stops[index].along }
}

spec fn Bank.is_newest_there(self, index: Size) -> Bool {
  every later in index + 1..@stops.size { @stops[later].along != @stops[index].along }
}

// Whether `paint` is right for `along`, if that's in a stretch from one stop to the next. The
// stretch from the last stop to the first is in two parts, which only a loop joins.
spec fn Bank.goes_between(
  self,
  from: Stop,
  to: Stop,
  along: Along,
  is_loop: Bool,
  paint: Paint,
) -> Bool {
  (first, second) = (from.paint(), to.paint())
  if from.along < to.along {
    if @stops.any(stop => from.along < stop.along < to.along) { return true }
    if not (from.along <= along < to.along) { return true }
    return paint == mix(first, second, along - from.along, to.along - from.along)
  }

  if @stops.any(stop => stop.along > from.along or stop.along < to.along) { return true }
  if to.along <= along < from.along { return true }
  if not is_loop {
    return paint == if along < to.along { second } else { first }
  }

  lap = line_end + 1
  passed = along - from.along + if along < to.along { lap } else { 0 }
  paint == mix(first, second, passed, to.along + lap - from.along)
}

pub fn Bank.is_clear(self) -> Bool { @stops.all(stop => stop.tint().is_clear()) }

// Of several stops at the nearest place, this is the one that shows at `along`.
pub fn Bank.nearest_stop(self, along: Along, is_loop: Bool) -> Size {
  oldest = @stops.find_min_by(stop => gap_between(stop.along, along, is_loop))
    else panic("a bank has a stop")
  place = @stops[oldest].along
  is_behind = way_forward(place, along) == gap_between(place, along, is_loop)
  if not is_behind { return oldest }
  @stops.find_last_where(stop => stop.along == place) else panic("a stop is there")
}

pub fn gap_between(a: Along, b: Along, is_loop: Bool) -> Int {
  if is_loop { min(way_forward(a, b), way_forward(b, a)) } else { (a - b).abs() }
}

// The distance from one place to another, going on round from the end to the start if need be.
fn way_forward(from: Along, to: Along) -> Int {
  if from <= to { to - from } else { to - from + line_end + 1 }
}
