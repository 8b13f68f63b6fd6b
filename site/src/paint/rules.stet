// The rules of painting, proved of the bytes that go to the canvas. `lines` are one layer's, and
// `films` are those of all the layers that show, from back to front.
import ../drawing/line { Line }
import ./areas { area_fits, is_area }
import ./color { Color }
import ./film { Film }
import ./geometry { crosses, is_in_view, is_on_a_hard_line, lies_along, setback }
import ./grid { Grid, Link }
import ./joins/ends { Join }
import ./joins/joins { joined_pieces, joins_in }
import ./lemmas/banks {
  edges_are_on_hard_lines, is_beside_a_line, sees_no_clear, sees_no_color, sees_only,
  shore_has_no_clear, shore_is_a_bank_in_view,
}
import ./lemmas/chains { Stroke, a_chain_has_no_break, rails_of }
import ./lemmas/fences { Fence }
import ./lemmas/likeness { areas_alike, cells_alike, look_alike_from }
import ./lemmas/pixels {
  clear_shores_leave_bare, colored_shores_cover, one_shore_fills_exactly, same_cells_same_pixels,
}
import ./lemmas/stacks { same_in_front }
import ./lemmas/touching { meet_a_link_together }
import ./lemmas/walls { Laying, fence_seals, is_inside }
import ./outlook { survey }
import ./picture { film_of, film_on, picture_from, pixel, seen_through }
import ./pieces { Piece, all_pieces, pieces_of }
import ./pigment { Paint, clear_paint }
import ./sheet { Sheet }

// Color never leaks across an unbroken hard line. First, hard lines divide the page into areas: no
// area has cells on both sides of a fence. That may be one line or several, which may cross each
// other and may use the page's edge.
pub proof fn no_area_spans_a_fence(lines: List<Line>, grid: Grid, fence: Fence, area: List<Size>) {
  require Sheet.of(lines, grid) returns _
  require fence.is_made_of(all_pieces(lines)), is_area(Sheet.of(lines, grid), area)

  claim every cell in area {
    is_inside(fence, cell, grid) == is_inside(fence, area[0], grid)
  }

  pieces = all_pieces(lines)
  laid = Laying { pieces, grid, seen: survey(pieces, grid), sheet: Sheet.of(lines, grid) }
  fence_seals(laid, fence)
}

// Any hard loop makes such a fence, whatever else is on the page.
pub proof fn a_hard_loop_is_a_fence(lines: List<Line>, ring: Line) {
  require lines.has(ring), ring.is_loop, ring.softness == 0
  require all_pieces(lines) returns _, pieces_of(ring) returns _

  claim Fence.along(pieces_of(ring)).is_made_of(all_pieces(lines))

  prove every piece in pieces_of(ring) { piece.softness == 0 and all_pieces(lines).has(piece) }
}

// No paint passes through a join: lines that are joined in a ring make such a fence too. The ring
// numbers them in their sorted order.
pub proof fn joined_lines_are_a_fence(lines: List<Line>, ring: List<Stroke>) {
  require all_pieces(lines) returns _, joined_pieces(lines.sorted()) returns _
  require joins_in(lines.sorted()) returns _, ring.size > 0
  require every at in 1..ring.size { leads_to(ring[at - 1], ring[at], joins_in(lines.sorted())) }
  require leads_to(ring[ring.size - 1], ring[0], joins_in(lines.sorted()))

  claim Fence { rails: rails_of(ring, joined_pieces(lines.sorted())), whole: 1 }.is_made_of(
    all_pieces(lines)
  )

  joined = joined_pieces(lines.sorted())
  prove every pieces in joined {
    every piece in pieces { all_pieces(lines).has(piece) }
  }

  a_chain_has_no_break(ring, joined, all_pieces(lines))
}

spec fn leads_to(stroke: Stroke, next: Stroke, joins: [Join]) -> Bool {
  any join in joins { join.has(stroke.exit()) and join.has(next.entry()) }
}

// If no ends join, the painter gets just the pieces of each line as it's drawn.
pub proof fn no_join_changes_nothing(lines: List<Line>) {
  require all_pieces(lines) returns _, joined_pieces(lines.sorted()) returns _
  require joins_in(lines.sorted()) returns _, joins_in(lines.sorted()).is_empty()

  claim all_pieces(lines) == lines.sorted().map(pieces_of).flatten()
}

// Second, nothing gets into an area. Two drawings that look the same from inside one give it the
// same pixels, however they differ elsewhere, and whatever is on the far side of the lines round
// it. Only a pixel that a hard line runs through shows some of that far side.
pub proof fn nothing_leaks_in(
  lines: List<Line>,
  others: List<Line>,
  grid: Grid,
  area: List<Size>,
  films: List<Film>,
  other_films: List<Film>,
  depth: Size,
) {
  require film_of(lines, grid) returns _, film_of(others, grid) returns _
  require all_fit(films, grid), depth < films.size, films[depth] == film_of(lines, grid)
  require all_fit(other_films, grid),
    other_films == films.with_item_at(depth, film_of(others, grid))
  require is_area(Sheet.of(lines, grid), area)
  require look_alike_from(area, all_pieces(lines), all_pieces(others), grid)

  claim every cell in area {
    pixel(picture_from(films, grid).bytes, cell)
        == pixel(picture_from(other_films, grid).bytes, cell)
      or is_on_a_hard_line(cell, all_pieces(lines), grid)
  }

  (first, second) = (all_pieces(lines), all_pieces(others))
  a = Laying { pieces: first, grid, seen: survey(first, grid), sheet: Sheet.of(lines, grid) }
  b = Laying { pieces: second, grid, seen: survey(second, grid), sheet: Sheet.of(others, grid) }
  areas_alike(a, b, area)
  area_fits(a.sheet, area)
  prove every cell in area { a.sheet.cells[cell] == b.sheet.cells[cell] } by {
    cells_alike(a, b, cell)
  }

  prove every cell in area {
    if a.sheet.cells[cell].is_on_edge() { is_on_a_hard_line(cell, first, grid) }
  } by {
    edges_are_on_hard_lines(a, cell)
  }

  same_cells_same_pixels(a.sheet, b.sheet, area)
  prove film_of(lines, grid) == film_on(a.sheet)
  prove film_of(others, grid) == film_on(b.sheet)
  prove every cell in area {
    a.sheet.cells[cell].is_on_edge() or seen_through(films, cell) == seen_through(other_films, cell)
  } by {
    same_in_front(films, other_films, depth + 1, depth + 1, cell)
  }
}

spec fn all_fit(films: [Film], grid: Grid) -> Bool {
  every film in films { film.size() == grid.cell_count() }
}

// A line that lies exactly along a wall is behind it, unless it's hard and counts as lying at least
// as near. From inside a loop, that's only so of a loop that's no larger, and whose inside is there
// too.
pub proof fn a_wall_hides_what_lies_along_it(
  wall: Piece,
  other: Piece,
  pieces: List<Piece>,
  link: Link,
  grid: Grid,
) {
  require pieces.has(wall), wall.softness == 0, crosses(wall.start, wall.end, link, grid)
  require lies_along(other, wall)
  require other.softness > 0 or setback(wall, link.from, grid) < setback(other, link.from, grid)

  claim not is_in_view(other, pieces, link, grid)

  if crosses(other.start, other.end, link, grid) { meet_a_link_together(wall, other, link, grid) }
}

// An area that's bordered by a single color fills with exactly that color, whatever is behind it.
// The only pixels that this leaves out are those that a hard line runs through.
pub proof fn one_color_fills_exactly(
  lines: List<Line>,
  grid: Grid,
  area: List<Size>,
  color: Color,
  films: List<Film>,
) {
  require film_of(lines, grid) returns _, is_area(Sheet.of(lines, grid), area)
  require all_fit(films, grid), films.last() == film_of(lines, grid)
  require sees_only(Paint.of(color), area, all_pieces(lines), grid)

  claim every cell in area {
    pixel(picture_from(films, grid).bytes, cell) == color
      or is_on_a_hard_line(cell, all_pieces(lines), grid)
  }

  pieces = all_pieces(lines)
  laid = Laying { pieces, grid, seen: survey(pieces, grid), sheet: Sheet.of(lines, grid) }
  prove every cell in area {
    if laid.sheet.cells[cell].shore is some(shore) {
      shore.paint == Paint.of(color)
    } else {
      not is_beside_a_line(cell, pieces, grid)
    }
  } by {
    shore_is_a_bank_in_view(laid, cell, Paint.of(color))
  }

  prove every cell in area {
    if laid.sheet.cells[cell].is_on_edge() { is_on_a_hard_line(cell, pieces, grid) }
  } by {
    edges_are_on_hard_lines(laid, cell)
  }

  one_shore_fills_exactly(laid.sheet, area, color)
  prove film_of(lines, grid) == film_on(laid.sheet)
}

// Where an area is bordered only by colors, nothing behind it shows: two stacks that are the same
// from its layer forward give it the same pixels.
pub proof fn colors_hide_what_is_behind(
  lines: List<Line>,
  grid: Grid,
  area: List<Size>,
  films: List<Film>,
  other_films: List<Film>,
  depth: Size,
  other_depth: Size,
) {
  require film_of(lines, grid) returns _, is_area(Sheet.of(lines, grid), area)
  require sees_no_clear(area, all_pieces(lines), grid)
  require all_fit(films, grid), depth < films.size, films[depth] == film_of(lines, grid)
  require all_fit(other_films, grid), other_depth < other_films.size
  require other_films[other_depth..] == films[depth..]

  claim every cell in area {
    pixel(picture_from(films, grid).bytes, cell)
        == pixel(picture_from(other_films, grid).bytes, cell)
      or is_on_a_hard_line(cell, all_pieces(lines), grid)
  }

  pieces = all_pieces(lines)
  laid = Laying { pieces, grid, seen: survey(pieces, grid), sheet: Sheet.of(lines, grid) }
  prove every cell in area {
    if laid.sheet.cells[cell].shore is some(shore) {
      shore.paint.clearness == 0
    } else {
      not is_beside_a_line(cell, pieces, grid)
    }
  } by {
    shore_has_no_clear(laid, cell)
  }

  colored_shores_cover(laid.sheet, area)
  prove film_of(lines, grid) == film_on(laid.sheet)
  prove every cell in area {
    seen_through(films, cell) == seen_through(other_films, cell)
      or is_on_a_hard_line(cell, pieces, grid)
  } by {
    edges_are_on_hard_lines(laid, cell)
    same_in_front(films, other_films, depth + 1, other_depth + 1, cell)
  }
}

// Where an area is bordered only by Clear, or by nothing, the picture is exactly as it would be
// without that layer.
pub proof fn clear_changes_nothing(
  lines: List<Line>,
  grid: Grid,
  area: List<Size>,
  films: List<Film>,
  without: List<Film>,
  depth: Size,
) {
  require film_of(lines, grid) returns _, is_area(Sheet.of(lines, grid), area)
  require sees_no_color(area, all_pieces(lines), grid)
  require all_fit(films, grid), depth < films.size, films[depth] == film_of(lines, grid)
  require without == films[..depth] + films[depth + 1..]

  claim every cell in area {
    pixel(picture_from(films, grid).bytes, cell) == pixel(picture_from(without, grid).bytes, cell)
      or is_on_a_hard_line(cell, all_pieces(lines), grid)
  }

  pieces = all_pieces(lines)
  laid = Laying { pieces, grid, seen: survey(pieces, grid), sheet: Sheet.of(lines, grid) }
  prove every cell in area {
    if laid.sheet.cells[cell].shore is some(shore) { shore.paint == clear_paint }
  } by {
    shore_is_a_bank_in_view(laid, cell, clear_paint)
  }

  clear_shores_leave_bare(laid.sheet, area)
  prove film_of(lines, grid) == film_on(laid.sheet)
  prove every cell in area {
    seen_through(films, cell) == seen_through(without, cell)
      or is_on_a_hard_line(cell, pieces, grid)
  } by {
    edges_are_on_hard_lines(laid, cell)
    same_in_front(films, without, depth + 1, depth, cell)
  }
}

// A film depends on which lines its layer has, and not on their order. The picture is made from
// nothing but the films.
pub proof fn order_is_ignored(lines: List<Line>, reordered: List<Line>, grid: Grid) {
  require is_permutation(lines, reordered)
  require film_of(lines, grid) returns _, film_of(reordered, grid) returns _

  claim film_of(lines, grid) == film_of(reordered, grid)

  one_sorted_order(lines, reordered)
}

// Two different lines never tie, so the same lines always sort the same way.
proof fn one_sorted_order(a: List<Line>, b: List<Line>) {
  require is_permutation(a, b)

  claim a.sorted() == b.sorted()

  prove every x: Line {
    every y: Line { x < y or y < x or x == y }
  }

  prove every x: Line {
    every y: Line {
      every z: Line {
        if x < y and y < z { x < z }
      }
    }
  }

  prove is_strict_weak_order(a, (x, y) => x < y)
  prove is_permutation(a.sorted(), b.sorted())

  prove b.sorted().sorted((x, y) => x < y)
  prove every i in 1..b.size { not (b.sorted()[i] < b.sorted()[i - 1]) }
}
