// Finds what the pointer is on.
import ../drawing/curve { Curve, Place }
import ../drawing/line { Line, Side }
import ../drawing/vector { Vector }
import ./editor { Editor, Selection }

// `pixel` is the size of one of the screen's pixels, in page units.
pub data Pointer { point: Vector, pixel: F64, is_finger: Bool = false, has_shift: Bool = false }

// How far off the pointer may be and still be on something.
pub fn Pointer.reach(self) -> F64 {
  @pixel * (if @is_finger { 20.0 } else { 11.0 })
}

// A place on one bank of one of the lines.
pub data Spot { line: Size, place: Place, side: Side }

pub fn nearest_spot(lines: [Line], point: Vector) -> Spot? {
  places = lines.map(it => Curve.of(it).place_nearest(point))
  index = try places.find_min_by(place => place.point.distance_to(point))
  Spot { line: index, place: places[index], side: places[index].side_of(point) }
}

pub fn spot_under(lines: [Line], pointer: Pointer) -> Spot? {
  spot = try nearest_spot(lines, pointer.point)
  if spot.place.point.distance_to(pointer.point) <= pointer.reach() { spot } else { none }
}

// A color's handle stands beside the line, on its own bank.
pub fn handle_point(place: Place, side: Side, pixel: F64) -> Vector {
  place.beside(side, 20.0 * pixel)
}

// What the selection would be after a press on one of the selected line's knots or colors.
pub fn handle_under(editor: Editor, pointer: Pointer) -> (Vector, Selection)? {
  selection = try editor.selection
  selected = editor.lines()[selection.line]
  path = Curve.of(selected)
  var handles = List<(Vector, Selection)>()
  for index, knot in selected.knots {
    handles.push((knot.point(), Selection { ..selection, knot: index }))
  }

  for side in Side.all {
    for index, stop in selected.bank(side).stops {
      point = handle_point(path.place_at(stop.along), side, pointer.pixel)
      handles.push((point, Selection { line: selection.line, side, stop: index }))
    }
  }

  nearest = try handles.min_by(((point, _)) => point.distance_to(pointer.point))
  if nearest.0.distance_to(pointer.point) <= pointer.reach() { nearest } else { none }
}

// Selects a spot's line, along with the color on its bank that's nearest to it.
pub fn selection_at(lines: [Line], spot: Spot) -> Selection {
  found = lines[spot.line]
  nearest = found.bank(spot.side).nearest_stop(spot.place.along, found.is_loop)
  Selection { line: spot.line, side: spot.side, stop: nearest }
}
