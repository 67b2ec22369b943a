// Lemmas for the claim of `panels_of`.
part of panels

spec fn index_of(spot: Spot) -> Int { spot.slot * sheet_width + spot.strip }

// The code compares planes, and its claim speaks of cuts and folds. For neighbors those agree.
proof fn joined_just_in_plane(a: Spot, b: Spot, sheet: Sheet) {
  require (b.strip, b.slot) == (a.strip + 1, a.slot) or (b.strip, b.slot) == (a.strip, a.slot + 1)
  require not sheet.is_waste(a.strip, a.slot)
  claim are_joined(a, b, sheet)
    == (plane_at(sheet, a.strip, a.slot) == plane_at(sheet, b.strip, b.slot))
}

// Which squares of the sheet are paper that's in this piece.
spec fn sides_of(piece: [Spot], sheet: Sheet) -> [Bool] {
  claim result.size == sheet_width * sheet_length
  claim every spot: Spot {
    result[index_of(spot)] == (piece.has(spot) and not sheet.is_waste(spot.strip, spot.slot))
  }

  range_list(0, sheet_width * sheet_length).map(at => any spot in piece {
    index_of(spot) == at and not sheet.is_waste(spot.strip, spot.slot)
  })
}

proof fn piece_parts_no_match(piece: [Spot], sheet: Sheet, planes: [Plane?]) {
  require ends_at_lines(piece, sheet, whole_sheet) and planes.size == sheet_width * sheet_length
  require every at, plane in planes { plane == plane_at(sheet, at % sheet_width, at / sheet_width) }
  claim parts_no_match(sides_of(piece, sheet), planes, sheet_width)

  prove every at in 0..planes.size {
    sides_of(piece, sheet)[at] == (piece.has(spot_at(at)) and planes[at] is not none)
  }
}
