// Draws on the flat card, from its top left corner. The back is at the top, and the floor is at the
// bottom.
import ../card/bounds { Bounds }
import ../card/measures { columns, margin, rows }
import ../card/painting { Cell, Painting }
import ../card/sheet { Sheet, Spot }
import ./ink { ink_path }
import ./tiles { Tiles }

pub fn tile_of(spot: Spot, bounds: Bounds) -> (Int, Int) {
  (spot.strip - bounds.left, bounds.top() - 1 - spot.slot)
}

pub fn tiles_of(spots: [Spot], bounds: Bounds) -> Tiles {
  Set.of(spots.map(spot => tile_of(spot, bounds)))
}

// It's none for level paper, and for the plain paper round the painting.
pub fn cell_shown(sheet: Sheet, spot: Spot) -> Cell? {
  square = sheet.square(spot.strip, spot.slot)
  (column, row) = (spot.strip - margin, square.start.height)
  if square.facing == :level or not (0 <= column < columns and row < rows) { return none }
  Cell { column, row }
}

pub fn ink_on(spots: [Spot], sheet: Sheet, painting: Painting, bounds: Bounds) -> Text {
  var path = ""
  for spot in spots {
    if cell_shown(sheet, spot) is some(cell) {
      path.add(ink_path(painting, cell, tile_of(spot, bounds)))
    }
  }

  path
}
