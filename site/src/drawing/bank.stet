// The colors along one side of a line.
import json { Json }
import ../paint/color { Color }
import ../paint/pigment { Paint, mix }

// A place on a line, from 0 at its start to `line_end`.
pub const line_end = 10_000
pub type Along = Int where 0 <= it <= line_end

pub data Stop { along: Along, color: Color }
pub Stop is Ordered
pub Stop is Json

// The stops are in no particular order, so each keeps its index as it's dragged past another.
pub data Bank { stops: List<Stop> } where stops.size >= 1
pub Bank is Ordered
pub Bank is Json

pub fn Bank.of(color: Color) -> Bank { Bank { stops: [Stop { along: line_end / 2, color }] } }

// Between two stops, their paints are mixed. Past the last one, an open line keeps that stop's
// paint, and a loop goes on round to the first.
pub fn Bank.paint_at(self, along: Along, is_loop: Bool) -> Paint {
  claim if @stops.all(stop => stop.color == @stops[0].color) { result == Paint.of(@stops[0].color) }

  behind = @stops.min_by(stop => way_forward(stop.along, along)) else panic("a bank has a stop")
  ahead = @stops.min_by(stop => way_forward(along, stop.along)) else panic("a bank has a stop")
  if not is_loop and behind.along > along { return Paint.of(ahead.color) }
  if not is_loop and ahead.along < along { return Paint.of(behind.color) }
  passed = way_forward(behind.along, along)
  whole = passed + way_forward(along, ahead.along)
  mix(Paint.of(behind.color), Paint.of(ahead.color), passed, max(whole, 1))
}

pub fn Bank.nearest_stop(self, along: Along, is_loop: Bool) -> Size {
  @stops.find_min_by(stop => gap_between(stop.along, along, is_loop))
    else panic("a bank has a stop")
}

pub fn gap_between(a: Along, b: Along, is_loop: Bool) -> Int {
  if is_loop { min(way_forward(a, b), way_forward(b, a)) } else { (a - b).abs() }
}

// The distance from one place to another, going on round from the end to the start if need be.
fn way_forward(from: Along, to: Along) -> Int {
  if from <= to { to - from } else { to - from + line_end + 1 }
}
