// The front of a building, as a depth for each cell of the grid.
import ./column { Column, extra_paper, is_overhang, propped, steps_back, trimmed }
import ./measures { Depth, columns, rows }
import ./regions { number_regions }

// Columns count from the left, and rows from the ground.
pub data Cell { column: Int, row: Int } where 0 <= column < columns and 0 <= row < rows

// It's none past the edge of the grid.
pub fn Cell.moved(self, right: Int, up: Int) -> Cell? {
  (column, row) = (@column + right, @row + up)
  if 0 <= column < columns and 0 <= row < rows { Cell { column, row } } else { none }
}

// From the ground up, and from left to right.
pub const all_cells: List<Cell> =
  List.filled_by(columns * rows, at => { Cell { column: at % columns, row: at / columns } })

// Ink is printed on the paper, and has no effect on the cuts or the folds. An opening is cut out
// instead. It takes the place of a cell's ink, so it goes whenever that would.
pub type Ink = blank | window | arch | round | opening

pub data Painting {
  depths: [Column; columns] = [[0; rows]; columns],
  inks: [[Ink; rows]; columns] = [[:blank; rows]; columns],
}

pub fn Painting.depth(self, cell: Cell) -> Depth { @depths[cell.column][cell.row] }

pub fn Painting.ink(self, cell: Cell) -> Ink { @inks[cell.column][cell.row] }

pub fn Painting.is_open(self, cell: Cell) -> Bool { @ink(cell) == :opening }

// A cell that's erased loses its ink too.
pub fn Painting.set_depth(edit self, cell: Cell, depth: Depth) {
  @depths[cell.column][cell.row] = depth
  if depth == 0 { @set_ink(cell, :blank) }
}

pub fn Painting.set_ink(edit self, cell: Cell, ink: Ink) { @inks[cell.column][cell.row] = ink }

// The connected areas that are all at one depth.
pub fn Painting.patches(self) -> List<List<Cell>> {
  var patches = Map<Int, List<Cell>>()
  for at, number in number_regions(all_cells.map(cell => @depth(cell)), columns) {
    patches.get_or_insert(number, []).push(all_cells[at])
  }

  patches.values()
}

pub spec fn Painting.folds_flat(self) -> Bool {
  every column in 0..columns { steps_back(@depths[column]) }
}

fn Painting.overhangs_at(self, cell: Cell) -> Bool { is_overhang(@depths[cell.column], cell.row) }

// The cells that stop the card from folding flat.
pub fn Painting.overhangs(self) -> List<Cell> {
  claim every cell: Cell {
    result.has(cell) == is_overhang(@depths[cell.column], cell.row)
  }

  claim result.is_empty() == @folds_flat()

  var found = List<Cell>()
  for column in 0..columns {
    for row in 0..rows {
      invariant every cell: Cell {
        found.has(cell) == ((cell.column, cell.row) < (column, row) and @overhangs_at(cell))
      }

      here = Cell { column, row }
      if @overhangs_at(here) { found.push(here) }
    }
  }

  found
}

// How many squares the sheet is too short by, for the column that needs the most.
pub fn Painting.extra_paper(self) -> Int {
  claim (result == 0) == @folds_flat()

  @depths.map(extra_paper).max() else 0
}

pub fn Painting.propped(self) -> Painting {
  claim result.folds_flat()
  claim every column in 0..columns { result.depths[column] == propped(@depths[column]) }
  claim result.inks == @inks

  var mended = self
  for column in 0..columns { mended.depths[column] = propped(@depths[column]) }
  mended
}

pub fn Painting.trimmed(self) -> Painting {
  claim result.folds_flat()
  claim every column in 0..columns { result.depths[column] == trimmed(@depths[column]) }

  // A cell loses its ink just if it loses its wall.
  claim every column in 0..columns {
    every row in 0..rows {
      has_lost_wall = @depths[column][row] > 0 and result.depths[column][row] == 0
      result.inks[column][row] == if has_lost_wall { :blank } else { @inks[column][row] }
    }
  }

  var mended = self
  for column in 0..columns {
    mended.depths[column] = trimmed(@depths[column])
    mended.inks[column] = inks_left(@inks[column], @depths[column], mended.depths[column])
  }

  mended
}

// Windows shouldn't be left in the sky when their wall has gone.
fn inks_left(inks: [Ink; rows], before: Column, after: Column) -> [Ink; rows] {
  var left = inks
  for row in 0..rows {
    if before[row] > 0 and after[row] == 0 { left[row] = :blank }
  }

  left
}

// Props up the overhangs, and makes an opening of each cell that's brought forward.
pub fn Painting.cut_under(self) -> Painting {
  claim result.folds_flat() and result.depths == @propped().depths
  claim every column in 0..columns {
    every row in 0..rows {
      has_moved = result.depths[column][row] != @depths[column][row]
      result.inks[column][row] == if has_moved { :opening } else { @inks[column][row] }
    }
  }

  var mended = @propped()
  for column in 0..columns {
    mended.inks[column] = opened_where_moved(@inks[column], @depths[column], mended.depths[column])
  }

  mended
}

fn opened_where_moved(inks: [Ink; rows], before: Column, after: Column) -> [Ink; rows] {
  var opened = inks
  for row in 0..rows {
    if after[row] > before[row] { opened[row] = :opening }
  }

  opened
}
