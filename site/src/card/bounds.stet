// The part of the whole sheet that the card is made from.
import ./measures { CardSize, columns, half_length, margin, rows, sheet_width }
import ./painting { Cell, Painting }
import ./sheet { Sheet, Spot }
import ./strength { is_too_thin }

// The card has the strips from `left` up to `right`, and `half` slots on each side of the spine. So
// the floor is as long as the back.
pub data Bounds { left: Int, right: Int, half: Int }
  where 0 <= left < right <= sheet_width and 0 < half <= half_length

pub const whole_sheet = Bounds { left: 0, right: sheet_width, half: half_length }

pub fn Bounds.width(self) -> Int { @right - @left }
pub fn Bounds.length(self) -> Int { 2 * @half }

// The card's first slot, and the one just past its last.
pub fn Bounds.front(self) -> Int { half_length - @half }
pub fn Bounds.top(self) -> Int { half_length + @half }

pub fn Bounds.has_strip(self, strip: Int) -> Bool { @left <= strip < @right }

pub fn Bounds.has(self, spot: Spot) -> Bool {
  @has_strip(spot.strip) and @front() <= spot.slot < @top()
}

// The rim is the card's outer three squares along the sides and the top, and one along the front.
pub spec fn Bounds.is_inside_rim(self, spot: Spot) -> Bool {
  @left + 3 <= spot.strip < @right - 3 and @front() < spot.slot < @top() - 3
}

// Whether the rim, and all that's trimmed off beyond it, is just as it would be on a blank card.
pub spec fn Bounds.has_plain_rim(self, sheet: Sheet) -> Bool {
  every spot: Spot { @is_inside_rim(spot) or sheet.is_plain(spot) }
}

// Whether it's the card that the README describes for this painting.
pub spec fn Bounds.fits(self, painting: Painting, size: CardSize) -> Bool {
  if every cell: Cell { not is_painted(painting, cell) } { return self == whole_sheet }
  has_margins = every cell: Cell {
    if is_painted(painting, cell) { @left + 3 <= margin + cell.column < @right - 3 }
  }

  has_margins
    and (any cell: Cell {
      is_painted(painting, cell) and margin + cell.column == @left + 3
    })
    and (any cell: Cell {
      is_painted(painting, cell) and margin + cell.column == @right - 4
    })
    and is_tall_enough(@half, painting, size)
    and every shorter in 0..@half { not is_tall_enough(shorter, painting, size) }
}

pub spec fn is_painted(painting: Painting, cell: Cell) -> Bool {
  painting.depths[cell.column][cell.row] > 0 or painting.inks[cell.column][cell.row] != :blank
}

spec fn is_tall_enough(half: Int, painting: Painting, size: CardSize) -> Bool {
  (every cell: Cell {
    if is_painted(painting, cell) { reach_of(painting, cell) <= half }
  }) and every width in 1..margin { has_sturdy_floor(half, width, painting, size) }
}

// A cell needs three squares above it, and room to lie down as the card is shut.
pub spec fn reach_of(painting: Painting, cell: Cell) -> Int {
  height = cell.row + 1
  max(height + 3, height + painting.depths[cell.column][cell.row])
}

// Whether every row of doorways that comes this near to the front edge leaves a strong enough bar.
pub spec fn has_sturdy_floor(half: Int, width: Int, painting: Painting, size: CardSize) -> Bool {
  every to in 0..=columns {
    every from in 0..to {
      if has_doorways(half, width, painting, from, to) { not is_too_thin(width, to - from, size) }
    }
  }
}

pub spec fn has_doorways(half: Int, width: Int, painting: Painting, from: Int, to: Int) -> Bool {
  every column in from..to {
    painting.inks[column][0] == :opening and half - painting.depths[column][0] <= width
  }
}

pub fn Bounds.fitting(painting: Painting, size: CardSize) -> Bounds {
  claim result.fits(painting, size)
  claim never panics

  // These are the first and last painted columns, once `half` is above 0.
  var first = columns, last = -1, half = 0
  for column in 0..columns {
    invariant every cell: Cell {
      if cell.column < column and is_painted(painting, cell) {
        first <= cell.column <= last and reach_of(painting, cell) <= half
      }
    }

    invariant (first, last, half) == (columns, -1, 0) or (half > 0 and last < column)
    invariant half == 0 or any cell: Cell { is_painted(painting, cell) and cell.column == first }
    invariant half == 0 or any cell: Cell { is_painted(painting, cell) and cell.column == last }
    invariant half == 0 or any cell: Cell {
      is_painted(painting, cell) and reach_of(painting, cell) == half
    }

    needed = half_for(painting, column) else continue
    first = min(first, column)
    last = column
    half = max(half, needed)
  }

  if half == 0 { return whole_sheet }
  while leaves_thin_floor(half, painting, size) { half += 1 }

  // The card keeps as wide a margin round these strips as the sheet has round the whole grid.
  (first_strip, last_strip) = (margin + first, margin + last)
  Bounds { left: first_strip - margin, right: last_strip + 1 + margin, half }
}

// It's none if the column is blank. A cell ends up at its height plus its depth from the spine when
// the card is shut, and mustn't poke out.
fn half_for(painting: Painting, column: Int) -> Int? {
  require 0 <= column < columns
  claim every cell: Cell {
    if cell.column == column and is_painted(painting, cell) {
      reach_of(painting, cell) <= (result else 0)
    }
  }

  claim if result is some(most) {
    any cell: Cell {
      cell.column == column and is_painted(painting, cell) and reach_of(painting, cell) == most
    }
  }

  var half: Int? = none
  for row in 0..rows {
    cell = Cell { column, row }
    if painting.depth(cell) == 0 and painting.ink(cell) == :blank { continue }
    half = max(half else 0, row + 1 + max(painting.depth(cell), margin))
  }

  half
}

// The card's edge is a cut too, so the floor between it and a doorway is a strip. Only a straight
// one is measured. No other opening can come nearer to an edge than the margin.
fn leaves_thin_floor(half: Int, painting: Painting, size: CardSize) -> Bool {
  require 0 <= half <= half_length
  claim result == not every width in 1..margin { has_sturdy_floor(half, width, painting, size) }

  for width in 1..margin {
    var length = 0
    for column in 0..columns {
      invariant every from in 0..=column {
        has_doorways(half, width, painting, from, column) == (column - from <= length)
      }

      invariant every to in 0..=column {
        every from in 0..to {
          if has_doorways(half, width, painting, from, to) {
            not is_too_thin(width, to - from, size)
          }
        }
      }

      foot = Cell { column, row: 0 }
      length = if painting.is_open(foot) and half - painting.depth(foot) <= width {
        length + 1
      } else {
        0
      }

      if length > 0 and is_too_thin(width, length, size) {
        // These are the doorways at fault. The prover is slow to find them by itself.
        prove has_doorways(half, width, painting, column + 1 - length, column + 1)
        return true
      }
    }
  }

  false
}
