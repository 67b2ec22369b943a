// The whole sheet, as one staircase for each of its columns.
import ./column { Column }
import ./measures { columns, half_length, margin, rows, sheet_length, sheet_width }
import ./painting { Painting }
import ./staircase { Square, Staircase }

// A square of the flat sheet. Strips count from the left, and slots from the front edge.
pub data Spot { strip: Int, slot: Int } where 0 <= strip < sheet_width and 0 <= slot < sheet_length

// An opening's square stays in its staircase, as waste. `openings[strip][row]` says which those
// are.
pub type Sheet { pub readonly strips: List<Staircase>, pub readonly openings: List<[Bool; rows]> }
  claim @strips.size == sheet_width and @openings.size == sheet_width
  // The margins' strips are all alike, and nothing is cut from them.
  claim every strip, staircase in @strips {
    margin <= strip < margin + columns or staircase == @strips[0]
  }
  claim every strip, open in @openings {
    every row in 0..rows { margin <= strip < margin + columns or not open[row] }
  }

const plain_column: Column = [0; rows]

// Whether each cell stands where it was painted, between margins that are left plain.
pub spec fn Sheet.shows(self, painting: Painting) -> Bool {
  has_cells = every column in 0..columns { @strips[margin + column].shows(painting.depths[column]) }

  has_cells and every strip in 0..sheet_width {
    margin <= strip < margin + columns or @strips[strip].shows(plain_column)
  }
}

// Whether the waste is just the upright square of each opening, and so never a ledge or the floor.
pub spec fn Sheet.opens(self, painting: Painting) -> Bool {
  every strip in 0..sheet_width {
    every slot in 0..sheet_length {
      Square { facing, start } = @square(strip, slot)
      is_cell = facing == :upright and margin <= strip < margin + columns and start.height < rows
      @is_waste(strip, slot)
        == (is_cell and painting.inks[strip - margin][start.height] == :opening)
    }
  }
}

// Whether it's just as it would be on a blank card.
pub spec fn Sheet.is_plain(self, spot: Spot) -> Bool {
  Square { facing, start } = @square(spot.strip, spot.slot)
  is_floor = spot.slot < half_length and facing == :level and start.height == 0
  is_back = spot.slot >= half_length and facing == :upright and start.depth == 0
  (is_floor or is_back) and not @is_waste(spot.strip, spot.slot)
}

// This is the only way to get a Sheet, so there's none for a painting that won't fold.
pub fn Sheet.of(painting: Painting) -> Sheet? {
  claim (result is none) == not painting.folds_flat()
  claim if result is some(sheet) { sheet.shows(painting) and sheet.opens(painting) }

  // Each strip depends only on its own column.
  claim if result is some(sheet) {
    every strip in 0..sheet_width {
      Staircase.of(column_under(painting, strip)) == sheet.strips[strip]
        and openings_under(painting, strip) == sheet.openings[strip]
    }
  }

  var strips = List<Staircase>()
  for strip in 0..sheet_width { strips.push(try Staircase.of(column_under(painting, strip))) }
  Sheet { strips, openings: List.filled_by(sheet_width, strip => openings_under(painting, strip)) }
}

pub fn column_under(painting: Painting, strip: Int) -> Column {
  if margin <= strip < margin + columns { painting.depths[strip - margin] } else { plain_column }
}

pub fn openings_under(painting: Painting, strip: Int) -> [Bool; rows] {
  var open = [false; rows]
  if margin <= strip < margin + columns {
    for row in 0..rows { open[row] = painting.inks[strip - margin][row] == :opening }
  }

  open
}

pub fn Sheet.square(self, strip: Int, slot: Int) -> Square { @strips[strip].squares[slot] }

pub fn Sheet.has_openings(self) -> Bool { @openings.any(open => open.has(true)) }

pub fn Sheet.is_waste(self, strip: Int, slot: Int) -> Bool {
  Square { facing, start } = @square(strip, slot)
  facing == :upright and start.height < rows and @openings[strip][start.height]
}
