// The whole sheet, as one staircase for each of its columns.
import ./column { Column }
import ./measures { columns, margin, rows, sheet_length, sheet_width }
import ./painting { Painting }
import ./staircase { Square, Staircase }

// A square of the flat sheet. Strips count from the left, and slots from the front edge.
pub data Spot { strip: Int, slot: Int } where 0 <= strip < sheet_width and 0 <= slot < sheet_length

pub type Sheet { pub readonly strips: List<Staircase> }
  claim @strips.size == sheet_width

const plain_column: Column = [0; rows]

// Whether each cell stands where it was painted, between margins that are left plain.
pub spec fn Sheet.shows(self, painting: Painting) -> Bool {
  has_cells = every column in 0..columns { @strips[margin + column].shows(painting.depths[column]) }

  has_cells and every strip in 0..sheet_width {
    margin <= strip < margin + columns or @strips[strip].shows(plain_column)
  }
}

// This is the only way to get a Sheet, so there's none for a painting that won't fold.
pub fn Sheet.of(painting: Painting) -> Sheet? {
  claim (result is none) == not painting.folds_flat()
  claim if result is some(sheet) { sheet.shows(painting) }

  // Each strip depends only on its own column.
  claim if result is some(sheet) {
    every strip in 0..sheet_width {
      Staircase.of(column_under(painting, strip)) == sheet.strips[strip]
    }
  }

  var strips = List<Staircase>()
  for strip in 0..sheet_width { strips.push(try Staircase.of(column_under(painting, strip))) }
  Sheet { strips }
}

pub fn column_under(painting: Painting, strip: Int) -> Column {
  if margin <= strip < margin + columns { painting.depths[strip - margin] } else { plain_column }
}

pub fn Sheet.square(self, strip: Int, slot: Int) -> Square { @strips[strip].squares[slot] }
