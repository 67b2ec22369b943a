import ./marks { cell_behind }
import ./painting { Painting, closed_up, random_building }
import ./sheet { sheet_of }
import ./thin_strips { ThinStrip, count_places, paper_in }

fn strips_in(sheet: Sheet, size: CardSize) -> List<ThinStrip> {
  straight_strips(Template.of(sheet), size).map(strip => ThinStrip.straight(strip, sheet))
}

// Each thin strip's width and length.
fn found_in(lines: [Str], size: CardSize, openings: [Str] = []) -> List<(Int, Int)> {
  straight_strips(Template.of(sheet_of(lines, openings: openings)), size)
    .map(thin => (thin.across.size(), thin.along.size()))
}

fn marked_in(lines: [Str]) -> List<(Int, Int)> {
  sheet = sheet_of(lines)
  var cells = Set<(Int, Int)>()
  for spot in paper_in(strips_in(sheet, :large)) {
    cell = cell_behind(sheet, spot)
    cells.add((cell.column, cell.row))
  }

  cells.keys().sorted()
}

test "a post's length is its front and its roof together" {
  expect found_in(["3", "3", "3"], :large).is_empty()
  expect found_in(["4", "4", "4"], :large) == [(1, 7)]
  expect marked_in(["4", "4", "4"]) == [(0, 0), (0, 1), (0, 2)]
}

test "a smaller card needs wider strips" {
  expect found_in(["1"], :medium).is_empty() and found_in(["1"], :small) == [(1, 2)]

  tower = ["88", "88", "88", "88", "88"]
  expect found_in(tower, :large).is_empty() and found_in(tower, :medium) == [(2, 13)]
}

test "a strip that's 9 mm wide is sturdy, however long it is" {
  expect found_in(["888"; 17], :small).is_empty() and found_in(["88"; 17], :large).is_empty()
  expect found_in(["88"; 17], :medium) == [(2, 25)]
  expect not is_too_thin(3, 25, :small)
}

test "the gap between two towers is a strip too" {
  towers = ["555.555", "555.555"]
  expect found_in(towers, :large) == [(1, 7)]
  expect marked_in(towers) == [(3, 0), (3, 1)]
}

test "only the part of a spire that stands free of its wall counts" {
  expect found_in([".4.", "444", "444", "444", "444"], :large).is_empty()
  expect marked_in([".4.", ".4.", ".4.", "444"]) == [(1, 1), (1, 2), (1, 3)]
}

test "a slit in a thin tower doesn't make it sturdy" {
  lines = List.filled(5, "77") + ["87"] + List.filled(11, "88")
  expect found_in(lines.map(line => line[..]), :medium) == [(2, 25)]
}

test "a strip ends where one of its sides is joined to the wall beside it" {
  lines = List.filled(9, "88...") + List.filled(8, "88888")
  expect found_in(lines.map(line => line[..]), :medium) == [(2, 17)]
}

fn counted_in(lines: [Str], size: CardSize, openings: [Str] = []) -> Int {
  count_places(strips_in(sheet_of(lines, openings: openings), size))
}

test "a strip with thinner ones in it is counted by those" {
  expect found_in(["87"; 17], :medium) == [(1, 18), (2, 24), (1, 17)]
  expect counted_in(["87"; 17], :medium) == 2
  expect counted_in(["88...8"; 17], :medium) == 2
}

test "an opening ends a strip only by going right across it" {
  (tower, below) = (["88"; 17], ["..", "..", ".."])
  expect found_in(tower, :medium, openings: ["x."] + below) == [(2, 25)]
  expect found_in(tower, :medium, openings: ["xx"] + below) == [(2, 21)]

  // These two only touch at a corner, but their edges make one cut from side to side.
  expect found_in(tower, :medium, openings: [".x", "x."] + below) == [(2, 21)]
}

test "a notch doesn't end a post, even where it opens into the hole beside it" {
  holes = List.filled(6, ".x..x.") + [".xx.x."] + List.filled(6, ".x..x.")
  expect found_in(["111111"; 15], :medium, openings: holes.map(line => line[..])).has((2, 13))
}

test "a cut ends a bar only by going right across it" {
  (hole, solid) = ("xxxxxxxxxxxxxx", "..............")
  holes = [hole, solid, solid, hole]
  expect found_in(["11111111111111"; 4], :medium, openings: holes) == [(2, 14)]

  // The right half of the bar's top row is a ledge, but its bottom row is whole.
  stepped = ["1111111.......", "1111111.......", "11111111111111", "11111111111111"]
  expect found_in(stepped, :medium, openings: ["xxxxxxx.......", ".......xxxxxxx", solid, hole])
    == [(2, 14)]

  // Here the halves lie in line on the sheet, but stand at different depths.
  halves = ["11111112222222"; 5]
  shifted = [".......xxxxxxx", "xxxxxxx.......", solid, ".......xxxxxxx", "xxxxxxx......."]
  expect found_in(halves, :medium, openings: shifted).is_empty()
}

test "a square that's cut all round is one strip, and not two" {
  cross = ["..x..", ".x.x.", "..x.."]
  expect counted_in([], :small, openings: cross) == 1
}

// Whether the squares on each side of this line stand in different places.
fn is_parted(sheet: Sheet, side: Int, slot: Int) -> Bool {
  sheet.square(side - 1, slot) != sheet.square(side, slot)
}

// It tries every width, and measures out both ways from each square.
fn measured_thin(sheet: Sheet, size: CardSize) -> Set<Spot> {
  var spots = Set<Spot>()
  for left in 1..sheet_width {
    for right in left + 1..sheet_width {
      free = List.filled_by(sheet_length, slot => {
        is_parted(sheet, left, slot) and is_parted(sheet, right, slot)
      })

      for slot in 0..sheet_length {
        if not free[slot] { continue }
        var from = slot, to = slot
        while free[from - 1] { from -= 1 }
        while free[to] { to += 1 }
        if not is_too_thin(right - left, to - from, size) { continue }
        for strip in left..right { spots.add(Spot { strip, slot }) }
      }
    }
  }

  spots
}

test "the strips agree with measuring out from each square" (painting: Painting, size: CardSize) {
  sheet = Sheet.of(closed_up(painting.propped())) else panic("a propped painting was refused")
  strips = strips_in(sheet, size)
  for spot in paper_in(strips) { _ = cell_behind(sheet, spot) }
  expect paper_in(strips) == measured_thin(sheet, size)
  expect (count_places(strips) == 0) == strips.is_empty()
}

// The rest is a model for sheets with openings, which knows nothing of the template. Its places are
// a strip and a slot.
fn is_paper(sheet: Sheet, place: (Int, Int)) -> Bool {
  0 <= place.0 < sheet_width
    and 0 <= place.1 < sheet_length
    and not sheet.is_waste(place.0, place.1)
}

fn are_uncut(sheet: Sheet, a: (Int, Int), b: (Int, Int)) -> Bool {
  is_paper(sheet, a)
    and is_paper(sheet, b)
    and (a.0 == b.0 or sheet.square(a.0, a.1) == sheet.square(b.0, b.1))
}

fn moved(place: (Int, Int), by: (Int, Int), times: Int) -> (Int, Int) {
  (place.0 + by.0 * times, place.1 + by.1 * times)
}

// Whether neither end of this row of squares is joined to what's beyond it.
fn is_loose(sheet: Sheet, row: [(Int, Int)], sideways: (Int, Int)) -> Bool {
  (first, last) = (row[0], row[row.size - 1])
  not are_uncut(sheet, first, moved(first, sideways, -1))
    and not are_uncut(sheet, last, moved(last, sideways, 1))
}

// It lays a ruler across the paper at this corner, and slides it each way until it's stopped.
fn slide_from(sheet: Sheet, corner: (Int, Int), width: Int, onward: (Int, Int)) -> Int {
  sideways = (onward.1, onward.0)
  start = List.filled_by(width, lane => moved(corner, sideways, lane))
  if not is_loose(sheet, start, sideways) { return 0 }
  var length = 1
  for way in [-1, 1] {
    var row = start
    loop {
      next = row.map(place => moved(place, onward, way))
      is_joined = row.any(place => are_uncut(sheet, place, moved(place, onward, way)))
      if not is_joined or not is_loose(sheet, next, sideways) { break }
      row = next
      length += 1
    }
  }

  length
}

fn slid_thin(sheet: Sheet, size: CardSize) -> Set<Spot> {
  var spots = Set<Spot>()
  for strip in 2..sheet_width - 2 {
    for slot in 2..sheet_length - 2 {
      if sheet.is_waste(strip, slot) { continue }
      for (width, lane) in [(1, 0), (2, 0), (2, 1), (3, 0), (3, 1), (3, 2)] {
        for onward in [(0, 1), (1, 0)] {
          corner = moved((strip, slot), (onward.1, onward.0), -lane)
          (length, mm) = (slide_from(sheet, corner, width, onward), width * size.square_mm)
          is_thin = length > 0 and (mm < 4 or (mm < 9 and length > 6 * width))
          if is_thin { spots.add(Spot { strip, slot }) }
        }
      }
    }
  }

  spots
}

test "with openings, the strips agree with sliding a ruler along the paper" (
  seed: u64,
  size: CardSize,
) {
  sheet = Sheet.of(random_building(seed)) else panic("a propped painting was refused")
  strips = strips_in(sheet, size)
  for spot in paper_in(strips) { _ = cell_behind(sheet, spot) }
  expect paper_in(strips) == slid_thin(sheet, size)
  expect (count_places(strips) == 0) == strips.is_empty()
}
