// Chooses the cells of the grid that stand for some of the sheet's paper in a warning.
import ./measures { columns, margin, rows }
import ./painting { Cell }
import ./sheet { Sheet, Spot }

// Whether it's in one of the painting's columns, and no higher than its top.
pub fn is_on_building(sheet: Sheet, spot: Spot) -> Bool {
  margin <= spot.strip < margin + columns
    and sheet.square(spot.strip, spot.slot).end().height <= rows
}

pub fn can_mark(sheet: Sheet, spot: Spot) -> Bool {
  is_on_building(sheet, spot) and not sheet.is_waste(spot.strip, spot.slot)
}

pub spec fn can_mark_all(paper: [Spot], sheet: Sheet) -> Bool {
  not paper.is_empty() and every spot in paper { can_mark(sheet, spot) }
}

// The painting doesn't show level paper, so a ledge is blamed on the cell under it, and the floor
// on the cell that stands on it.
pub fn cell_behind(sheet: Sheet, spot: Spot) -> Cell {
  proved require is_on_building(sheet, spot)
  claim never panics

  square = sheet.square(spot.strip, spot.slot)
  row = if square.facing == :upright {
    square.start.height
  } else {
    max(square.start.height - 1, 0)
  }

  Cell { column: spot.strip - margin, row }
}

pub fn cells_to_mark(paper: [Spot], sheet: Sheet) -> List<Cell> {
  proved require not paper.is_empty() and every spot in paper { is_on_building(sheet, spot) }
  claim every cell: Cell { result.has(cell) == is_marked_for(paper, sheet, cell) }
  claim not result.is_empty() and is_marked_for(paper, sheet, result[0])

  blamed = paper.map(spot => cell_behind(sheet, spot))
  prove every cell: Cell { blamed.has(cell) == is_blamed(paper, sheet, cell) }
  closed = blamed.filter(cell => not sheet.openings[margin + cell.column][cell.row])
  if closed.is_empty() { blamed } else { closed }
}

// An opening isn't paper, so it's only marked for a ledge or floor that has no other cell to show
// it.
pub spec fn is_marked_for(paper: [Spot], sheet: Sheet, cell: Cell) -> Bool {
  is_blamed(paper, sheet, cell)
    and (not is_open(sheet, cell)
      or every other: Cell { not is_blamed(paper, sheet, other) or is_open(sheet, other) })
}

spec fn is_blamed(paper: [Spot], sheet: Sheet, cell: Cell) -> Bool {
  any spot in paper {
    is_on_building(sheet, spot) and cell_behind(sheet, spot) == cell
  }
}

spec fn is_open(sheet: Sheet, cell: Cell) -> Bool { sheet.openings[margin + cell.column][cell.row] }
