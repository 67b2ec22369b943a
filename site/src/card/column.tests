import ./measures { half_length, sheet_length }

// The cells above those that are given stay on the back of the card.
pub fn column_of(depths: [Depth]) -> Column {
  var column: Column = [0; rows]
  for row, depth in depths { column[row] = depth }
  column
}

fn overhangs(column: Column) -> List<Int> {
  List.filled_by(rows, row => row).filter(row => is_overhang(column, row))
}

test "a column that only steps back folds flat" {
  expect folds_flat(column_of([]))
  expect folds_flat(column_of([8, 5, 5, 1]))
  expect folds_flat([8; rows])
}

test "every cell that stands out past one below it is an overhang" {
  expect overhangs(column_of([3, 1, 2, 2, 1])) == [2, 3]
  expect overhangs(column_of([0, 0, 4])) == [2]
  expect not folds_flat(column_of([0, 0, 4]))
}

test "an overhang can be propped up or trimmed back" {
  expect propped(column_of([3, 1, 2, 2, 1])) == column_of([3, 2, 2, 2, 1])
  expect trimmed(column_of([3, 1, 2, 2, 1])) == column_of([3, 1, 1, 1, 1])
}

test "the extra paper is what a tape measure finds along the outline" (column: Column) {
  var length = half_length, depth = half_length
  for next in column {
    length += (next - depth).abs()
    depth = next
  }

  expect length + depth == sheet_length + extra_paper(column)
}
