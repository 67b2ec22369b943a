import ../card/bounds { Bounds }
import ../card/column { extra_paper, propped }
import ../card/measures { half_length, sheet_length }
import ../card/painting { Painting }
import ../card/staircase { Square, Staircase }

test "a profile is longer than the sheet by just its extra paper" (
  column: Column,
  openings: [Bool; rows],
) {
  expect profile_of(column, openings, half_length).sum(stretch => stretch.length())
    == sheet_length + extra_paper(column)
}

test "a profile that folds is the same as its staircase" (rough: Column, openings: [Bool; rows]) {
  staircase = Staircase.of(propped(rough)) else panic("a propped column was refused")
  for stretch in profile_of(propped(rough), openings, half_length) {
    squares = staircase.squares[stretch.offset..stretch.offset + stretch.length()]
    expect squares[0].start == stretch.from and squares[squares.size - 1].end() == stretch.to
    for Square { facing, start } in squares {
      is_waste = facing == :upright and openings.get(start.height) == true
      expect stretch.kind.name == if is_waste { "waste" } else { facing.name }
    }
  }
}

test "a profile is longer than a fitted card by just its extra paper too" (column: Column) {
  var painting = Painting {}
  painting.depths[0] = column
  bounds = Bounds.fitting(painting, :large)
  stretches = profile_of(column, [false; rows], bounds.half)
  expect stretches.all(stretch => stretch.to.height + stretch.to.depth <= bounds.half)
  expect stretches.sum(stretch => stretch.length()) == bounds.length() + extra_paper(column)
}
