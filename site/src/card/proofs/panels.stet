// Lemmas for the claim of `panels_of`.
part of panels

spec fn index_of(spot: Spot) -> Int { spot.slot * sheet_width + spot.strip }

// The code compares planes, and its claim speaks of cuts and folds. For neighbors those agree.
proof fn joined_just_in_plane(a: Spot, b: Spot, sheet: Sheet) {
  require (b.strip, b.slot) == (a.strip + 1, a.slot) or (b.strip, b.slot) == (a.strip, a.slot + 1)
  claim are_joined(a, b, sheet)
    == (plane_of(sheet.square(a.strip, a.slot)) == plane_of(sheet.square(b.strip, b.slot)))
}

// Which squares of the sheet are in this piece.
spec fn sides_of(piece: [Spot]) -> [Bool] {
  claim result.size == sheet_width * sheet_length
  claim every spot: Spot { result[index_of(spot)] == piece.has(spot) }

  range_list(0, sheet_width * sheet_length).map(at => any spot in piece { index_of(spot) == at })
}

proof fn piece_parts_no_match(piece: [Spot], sheet: Sheet, planes: [Plane]) {
  require ends_at_lines(piece, sheet) and planes.size == sheet_width * sheet_length
  require every at, plane in planes {
    plane == plane_of(sheet.square(at % sheet_width, at / sheet_width))
  }

  claim parts_no_match(sides_of(piece), planes, sheet_width)

  sides = sides_of(piece)
  prove every at in 0..planes.size { sides[at] == piece.has(spot_at(at)) } by {
    prove index_of(spot_at(at)) == at
  }

  prove every at in sheet_width..planes.size {
    if planes[at - sheet_width] == planes[at] { sides[at - sheet_width] == sides[at] }
  } by {
    joined_just_in_plane(spot_at(at - sheet_width), spot_at(at), sheet)
  }

  prove every at in 1..planes.size {
    if at % sheet_width > 0 and planes[at - 1] == planes[at] { sides[at - 1] == sides[at] }
  } by {
    joined_just_in_plane(spot_at(at - 1), spot_at(at), sheet)
  }
}
