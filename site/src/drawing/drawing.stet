// A painting as it's saved, in the browser or in a file. Its layers of lines are all that it takes.
import json { Json }
import ./line { Line }

pub const most_layers = 8

// A layer keeps its number as it moves forward or back.
pub type LayerNumber = Int where 1 <= it <= most_layers

pub data Layer { key number: LayerNumber, lines: List<Line> = [], is_hidden: Bool = false }
pub Layer is Json

pub fn Layer.name(self) -> Text { "Layer {@number}" }

// The layers go from back to front.
pub data Drawing { layers: List<Layer> }
  where 1 <= layers.size <= most_layers
    and layers.all(layer => layers.count(other => other.number == layer.number) == 1)

pub Drawing is Json {
  is_saved = true
  version = 2
  fn upgrade(take old: DrawingV1) -> Drawing { Drawing.of(old.lines) }
}

// This is a painting from before there were layers.
data DrawingV1 { lines: List<Line> }
pub DrawingV1 is Json

pub fn Drawing.of(take lines: List<Line>) -> Drawing {
  Drawing { layers: [Layer { number: 1, lines }] }
}

pub fn Drawing.depth_of(self, number: Int) -> Size? {
  @layers.find_where(layer => layer.number == number)
}

pub fn Drawing.line_count(self) -> Int { @layers.sum(layer => layer.lines.size) }

// The lines of each layer that has a part in the picture, from back to front.
pub fn Drawing.showing(self) -> List<List<Line>> {
  @layers
    .filter(layer => not layer.is_hidden and not layer.lines.is_empty())
    .map(layer => layer.lines)
}

pub fn Drawing.from_file(text: Str) -> Drawing? { json.try_decode<Drawing>(text) }

// This is hundreds of times round the page, and takes a few seconds to paint. A file with far more
// could hang the browser.
const usual_length = 1_000_000.0

pub fn Drawing.is_very_large(self) -> Bool {
  @layers.sum(layer => layer.lines.sum(length_of)) > usual_length
}

fn length_of(it: Line) -> F64 {
  var length = 0.0
  for at in 1..it.knots.size {
    length += it.knots[at - 1].point().distance_to(it.knots[at].point())
  }

  length
}
