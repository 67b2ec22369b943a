// Turns a column of depths into a strip of upright and level squares.
import ./column { Column, folds_flat, steps_back }
import ./measures { half_length, rows, sheet_length }

pub type Facing = upright | level

// A place in the half-open card, seen from the side.
pub data Point { height: Int, depth: Int }

// A strip runs from the front of the floor to the top of the back, so an upright square climbs
// from its start and a level one heads toward the back.
pub data Square { facing: Facing, start: Point }

pub fn Square.end(self) -> Point {
  match @facing {
    :upright => Point { ..@start, height: @start.height + 1 }
    :level => Point { ..@start, depth: @start.depth - 1 }
  }
}

// Where a point lies along the strip when the card is opened out flat.
pub fn Point.slot(self) -> Int { half_length + @height - @depth }

pub type Staircase { pub readonly squares: List<Square> }
  // The strip uses exactly the sheet's length.
  claim @squares.size == sheet_length
  // No paper is used twice: opened out flat, each square lands in a slot of its own.
  claim every slot, square in @squares { square.start.slot() == slot }
  // It's unbroken, and runs from the card's front edge to its top edge.
  claim every slot in 1..sheet_length { @squares[slot - 1].end() == @squares[slot].start }
  claim @squares[0] == Square { facing: :level, start: Point { height: 0, depth: half_length } }
  claim @squares[sheet_length - 1].facing == :upright
  claim @squares[sheet_length - 1].end() == Point { height: half_length, depth: 0 }
  // It never goes through the floor or the back, or pokes out of the card when that's shut.
  claim every square in @squares {
    square.start.height >= 0
      and square.end().depth >= 0
      and square.end().height + square.end().depth <= half_length
  }
  // Above the painting there's only the back of the card.
  claim every square in @squares {
    square.end().height <= rows or (square.facing == :upright and square.start.depth == 0)
  }

// Whether each cell of the column is an upright square, at the height and depth it was painted,
// and the only other upright paper is the back of the card above it.
pub spec fn Staircase.shows(self, column: Column) -> Bool {
  has_cells = every row in 0..rows {
    @squares[cell_slot(row, column[row])] == cell_square(row, column[row])
  }

  has_cells and every square in @squares {
    Point { height, depth } = square.start
    square.facing == :level or depth == (if height < rows { column[height] } else { 0 })
  }
}

spec fn cell_slot(row: Int, depth: Int) -> Int { half_length + row - depth }

spec fn cell_square(row: Int, depth: Int) -> Square {
  Square { facing: :upright, start: Point { height: row, depth } }
}

pub fn Staircase.of(column: Column) -> Staircase? {
  claim (result is none) == not steps_back(column)
  claim if result is some(staircase) { staircase.shows(column) }

  if not folds_flat(column) { return none }

  var squares = List<Square>()
  var start = Point { height: 0, depth: half_length }
  for slot in 0..sheet_length {
    invariant start.slot() == slot and start.depth >= wall_depth(column, start.height)
    invariant every row in 0..min(start.height, rows) {
      cell_slot(row, column[row]) < slot
        and squares[cell_slot(row, column[row])] == cell_square(row, column[row])
    }

    facing: Facing = if start.depth > wall_depth(column, start.height) { :level } else { :upright }
    square = Square { facing, start }
    squares.push(square)
    start = square.end()
  }

  Staircase { squares }
}

// Above the painting there's only the back of the card.
fn wall_depth(column: Column, height: Int) -> Int {
  if height < rows { column[height] } else { 0 }
}
