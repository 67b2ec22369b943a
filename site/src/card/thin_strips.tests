import ./painting { Painting }
import ./sheet { sheet_of }

// Each thin strip's width and length.
fn found_in(lines: [Str], size: CardSize) -> List<(Int, Int)> {
  thin_strips(Template.of(sheet_of(lines)), size)
    .map(thin => (thin.across.size(), thin.along.size()))
}

fn marked_in(lines: [Str]) -> List<(Int, Int)> {
  sheet = sheet_of(lines)
  var cells = Set<(Int, Int)>()
  for spot in spots_in(thin_strips(Template.of(sheet), :large)) {
    cell = cell_behind(sheet, spot)
    cells.add((cell.column, cell.row))
  }

  cells.keys().sorted()
}

test "a post's length is its front and its roof together" {
  expect found_in(["3", "3", "3"], :large).is_empty()
  expect found_in(["4", "4", "4"], :large) == [(1, 7)]
  expect marked_in(["4", "4", "4"]) == [(0, 0), (0, 1), (0, 2)]
}

test "a smaller card needs wider strips" {
  expect found_in(["1"], :medium).is_empty() and found_in(["1"], :small) == [(1, 2)]

  tower = ["88", "88", "88", "88", "88"]
  expect found_in(tower, :large).is_empty() and found_in(tower, :medium) == [(2, 13)]
}

test "a strip that's 9 mm wide is sturdy, however long it is" {
  expect found_in(["888"; 17], :small).is_empty() and found_in(["88"; 17], :large).is_empty()
  expect found_in(["88"; 17], :medium) == [(2, 25)]
  expect not is_too_thin(3, 25, :small)
}

test "the gap between two towers is a strip too" {
  towers = ["555.555", "555.555"]
  expect found_in(towers, :large) == [(1, 7)]
  expect marked_in(towers) == [(3, 0), (3, 1)]
}

test "only the part of a spire that stands free of its wall counts" {
  expect found_in([".4.", "444", "444", "444", "444"], :large).is_empty()
  expect marked_in([".4.", ".4.", ".4.", "444"]) == [(1, 1), (1, 2), (1, 3)]
}

test "a slit in a thin tower doesn't make it sturdy" {
  lines = List.filled(5, "77") + ["87"] + List.filled(11, "88")
  expect found_in(lines.map(line => line[..]), :medium) == [(2, 25)]
}

// The columns on either side of a square that stand in the same place as it does.
fn span_round(sheet: Sheet, strip: Int, slot: Int) -> (Int, Int) {
  square = sheet.square(strip, slot)
  var left = strip, right = strip + 1
  while left > 0 and sheet.square(left - 1, slot) == square { left -= 1 }
  while right < sheet_width and sheet.square(right, slot) == square { right += 1 }
  (left, right)
}

test "the strips agree with measuring out from each square" (painting: Painting, size: CardSize) {
  sheet = Sheet.of(painting.propped()) else panic("a propped painting was refused")
  spots = spots_in(thin_strips(Template.of(sheet), size))
  for spot in spots { _ = cell_behind(sheet, spot) }
  for strip in 0..sheet_width {
    spans = List.filled_by(sheet_length, slot => span_round(sheet, strip, slot))
    for slot, span in spans {
      var from = slot, to = slot
      while from > 0 and spans[from - 1] == span { from -= 1 }
      while to < sheet_length and spans[to] == span { to += 1 }
      expect spots.has(Spot { strip, slot }) == is_too_thin(span.1 - span.0, to - from, size)
    }
  }
}
