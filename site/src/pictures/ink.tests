import ../card/painting { sketch }

fn with_arches(lines: [Str], cells: [(Int, Int)]) -> Painting {
  var painting = sketch(lines)
  for (column, row) in cells { painting.set_ink(Cell { column, row }, :arch) }
  painting
}

test "an arch has a round top, and a sill unless it's a door" {
  painting = with_arches(["2", "2", "2"], [(0, 0), (0, 2)])
  top = "M0.2 0.5A0.3 0.3 0 0 1 0.5 0.2L0.5 0.2A0.3 0.3 0 0 1 0.8 0.5"
  expect ink_path(painting, Cell { column: 0, row: 2 }, (0, 0)) == "{top}L0.8 0.8L0.2 0.8z"
  expect ink_path(painting, Cell { column: 0, row: 0 }, (0, 0)) == "{top}L0.8 1L0.2 1z"
}

test "arches join up on one wall, but not across a cut" {
  painting = with_arches(["122", "222"], [(0, 1), (1, 1), (2, 1)])
  expect joins_of(painting, Cell { column: 1, row: 1 }) == Joins { right: true }
}
