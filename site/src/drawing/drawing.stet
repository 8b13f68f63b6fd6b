// A painting as it's saved, in the browser or in a file. The lines are all that it takes.
import json { Json }
import ./line { Line }

pub data Drawing { lines: List<Line> }
pub Drawing is Json { is_saved = true }

pub table Problem | message: Str {
  unreadable      | "That file isn't a painting from this page."
  too_large       | "That painting has more lines than this page can paint."
}

// This is hundreds of times round the page. A file with far more would hang the browser.
const most_length = 1_000_000.0

pub fn Drawing.from_file(text: Str) -> Drawing fails Problem {
  found = json.try_decode<Drawing>(text) else fail :unreadable
  if found.lines.sum(length_of) > most_length { fail :too_large }
  found
}

fn length_of(it: Line) -> F64 {
  var length = 0.0
  for at in 1..it.knots.size {
    length += it.knots[at - 1].point().distance_to(it.knots[at].point())
  }

  length
}
