import ./painting { Painting, closed_up }
import ./sheet { sheet_of }

// Each thin strip's width and length.
fn found_in(lines: [Str], size: CardSize) -> List<(Int, Int)> {
  thin_strips(Template.of(sheet_of(lines)), size)
    .map(thin => (thin.across.size(), thin.along.size()))
}

fn marked_in(lines: [Str]) -> List<(Int, Int)> {
  sheet = sheet_of(lines)
  var cells = Set<(Int, Int)>()
  for spot in spots_in(thin_strips(Template.of(sheet), :large)) {
    cell = cell_behind(sheet, spot)
    cells.add((cell.column, cell.row))
  }

  cells.keys().sorted()
}

test "a post's length is its front and its roof together" {
  expect found_in(["3", "3", "3"], :large).is_empty()
  expect found_in(["4", "4", "4"], :large) == [(1, 7)]
  expect marked_in(["4", "4", "4"]) == [(0, 0), (0, 1), (0, 2)]
}

test "a smaller card needs wider strips" {
  expect found_in(["1"], :medium).is_empty() and found_in(["1"], :small) == [(1, 2)]

  tower = ["88", "88", "88", "88", "88"]
  expect found_in(tower, :large).is_empty() and found_in(tower, :medium) == [(2, 13)]
}

test "a strip that's 9 mm wide is sturdy, however long it is" {
  expect found_in(["888"; 17], :small).is_empty() and found_in(["88"; 17], :large).is_empty()
  expect found_in(["88"; 17], :medium) == [(2, 25)]
  expect not is_too_thin(3, 25, :small)
}

test "the gap between two towers is a strip too" {
  towers = ["555.555", "555.555"]
  expect found_in(towers, :large) == [(1, 7)]
  expect marked_in(towers) == [(3, 0), (3, 1)]
}

test "only the part of a spire that stands free of its wall counts" {
  expect found_in([".4.", "444", "444", "444", "444"], :large).is_empty()
  expect marked_in([".4.", ".4.", ".4.", "444"]) == [(1, 1), (1, 2), (1, 3)]
}

test "a slit in a thin tower doesn't make it sturdy" {
  lines = List.filled(5, "77") + ["87"] + List.filled(11, "88")
  expect found_in(lines.map(line => line[..]), :medium) == [(2, 25)]
}

test "a strip ends where one of its sides is joined to the wall beside it" {
  lines = List.filled(9, "88...") + List.filled(8, "88888")
  expect found_in(lines.map(line => line[..]), :medium) == [(2, 17)]
}

fn counted_in(lines: [Str], size: CardSize) -> Int {
  count_narrowest(thin_strips(Template.of(sheet_of(lines)), size))
}

test "a strip with thinner ones in it is counted by those" {
  expect found_in(["87"; 17], :medium) == [(1, 18), (2, 24), (1, 17)]
  expect counted_in(["87"; 17], :medium) == 2
  expect counted_in(["88...8"; 17], :medium) == 2
}

// Whether the squares on each side of this line stand in different places.
fn is_parted(sheet: Sheet, side: Int, slot: Int) -> Bool {
  sheet.square(side - 1, slot) != sheet.square(side, slot)
}

// It tries every width, and measures out both ways from each square.
fn measured_thin(sheet: Sheet, size: CardSize) -> Set<Spot> {
  var spots = Set<Spot>()
  for left in 1..sheet_width {
    for right in left + 1..sheet_width {
      free = List.filled_by(sheet_length, slot => {
        is_parted(sheet, left, slot) and is_parted(sheet, right, slot)
      })

      for slot in 0..sheet_length {
        if not free[slot] { continue }
        var from = slot, to = slot
        while free[from - 1] { from -= 1 }
        while free[to] { to += 1 }
        if not is_too_thin(right - left, to - from, size) { continue }
        for strip in left..right { spots.add(Spot { strip, slot }) }
      }
    }
  }

  spots
}

test "the strips agree with measuring out from each square" (painting: Painting, size: CardSize) {
  sheet = Sheet.of(closed_up(painting.propped())) else panic("a propped painting was refused")
  strips = thin_strips(Template.of(sheet), size)
  for spot in spots_in(strips) { _ = cell_behind(sheet, spot) }
  expect spots_in(strips) == measured_thin(sheet, size)
  expect (count_narrowest(strips) == 0) == strips.is_empty()
}
