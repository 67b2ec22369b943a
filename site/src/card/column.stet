// One column of the painting, and whether a single strip of paper can follow it.
import ./measures { Depth, rows }

// The depths from the ground up.
pub type Column = [Depth; rows]

// Paper can only step back as it climbs. To come forward again, it would have to be longer.
pub spec fn steps_back(column: Column) -> Bool {
  every upper in 0..rows {
    every lower in 0..upper { column[upper] <= column[lower] }
  }
}

pub fn is_overhang(column: Column, row: Int) -> Bool {
  require 0 <= row < rows
  claim result == any lower in 0..row { column[lower] < column[row] }

  column[..row].any(depth => depth < column[row])
}

pub fn folds_flat(column: Column) -> Bool {
  claim result == steps_back(column)

  // A column that's refused always has a cell to mark, and one that's accepted never does.
  claim result == not any row in 0..rows { is_overhang(column, row) }

  extra_paper(column) == 0
}

// How many squares longer than the sheet a strip would have to be. Each step forward is paid for
// twice: once along the underside, and once more on the way back.
pub fn extra_paper(column: Column) -> Int {
  claim result >= 0
  claim (result == 0) == steps_back(column)

  var extra = 0
  for row in 1..rows { extra += 2 * max(column[row] - column[row - 1], 0) }
  extra
}

// Brings out whatever is under an overhang, just far enough to carry it.
pub fn propped(column: Column) -> Column {
  claim steps_back(result)
  claim every row in 0..rows { result[row] >= column[row] }
  claim every row in 0..rows {
    any upper in row..rows { result[row] == column[upper] }
  }

  var mended = column
  for row in reverse 0..rows - 1 { mended[row] = max(mended[row], mended[row + 1]) }
  mended
}

// Pushes each overhang back, just far enough to rest on what's under it.
pub fn trimmed(column: Column) -> Column {
  claim steps_back(result)
  claim every row in 0..rows { result[row] <= column[row] }
  claim every row in 0..rows {
    any lower in 0..=row { result[row] == column[lower] }
  }

  var mended = column
  for row in 1..rows { mended[row] = min(mended[row], mended[row - 1]) }
  mended
}
