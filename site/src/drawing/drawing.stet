// A painting as it's saved, in the browser or in a file. The lines are all that it takes.
import json { Json }
import ./line { Line }

pub data Drawing { lines: List<Line> }
pub Drawing is Json { is_saved = true }

pub fn Drawing.from_file(text: Str) -> Drawing? { json.try_decode<Drawing>(text) }

// This is hundreds of times round the page, and takes a few seconds to paint. A file with far more
// could hang the browser.
const usual_length = 1_000_000.0

pub fn Drawing.is_very_large(self) -> Bool { @lines.sum(length_of) > usual_length }

fn length_of(it: Line) -> F64 {
  var length = 0.0
  for at in 1..it.knots.size {
    length += it.knots[at - 1].point().distance_to(it.knots[at].point())
  }

  length
}
