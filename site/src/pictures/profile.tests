import ../card/column { extra_paper, propped }
import ../card/measures { sheet_length }
import ../card/staircase { Staircase }

test "a profile is longer than the sheet by just its extra paper" (column: Column) {
  expect profile_of(column).sum(stretch => stretch.length()) == sheet_length + extra_paper(column)
}

test "a profile that folds is the same as its staircase" (rough: Column) {
  staircase = Staircase.of(propped(rough)) else panic("a propped column was refused")
  for stretch in profile_of(propped(rough)) {
    squares = staircase.squares[stretch.offset..stretch.offset + stretch.length()]
    expect squares[0].start == stretch.from and squares[squares.size - 1].end() == stretch.to
    expect squares.all(square => square.facing.name == stretch.kind.name)
  }
}
