// The painting as it's drawn on the grid.
import ../card/measures { Depth, columns, rows }
import ../card/painting { Cell, Painting, all_cells }
import ./ink { ink_path }
import ./tiles { Tiles, area, outline }

pub fn tile_of(cell: Cell) -> (Int, Int) { (cell.column, rows - 1 - cell.row) }

pub fn tiles_of(cells: [Cell]) -> Tiles { Set.of(cells.map(tile_of)) }

// The cell that's nearest to a point, which is given as shares of the grid's width and height.
pub fn cell_at(across: F64, down: F64) -> Cell {
  Cell {
    column: (across * F64(columns)).floor().to_int_clamped(0, columns - 1),
    row: rows - 1 - (down * F64(rows)).floor().to_int_clamped(0, rows - 1),
  }
}

pub data Patch { depth: Depth, area: Text, outline: Text, label_at: (Int, Int)? }

// The farthest come first, so that each can cast its shadow on those behind it.
pub fn patches_of(painting: Painting) -> List<Patch> {
  var patches = List<Patch>()
  for cells in painting.patches() {
    depth = painting.depth(cells[0])
    if depth == 0 { continue }
    tiles = tiles_of(cells)
    uninked = cells.first_where(cell => painting.ink(cell) == :blank)
    patches.push(Patch {
      depth,
      area: area(tiles),
      outline: outline(tiles),
      label_at: (uninked else cells.first_where(cell => painting.is_open(cell))).map(tile_of),
    })
  }

  patches.sorted_by(patch => patch.depth)
}

pub fn ink_of(painting: Painting) -> Text {
  all_cells.map(cell => ink_path(painting, cell, tile_of(cell))).join("")
}

pub fn openings_of(painting: Painting) -> Tiles {
  tiles_of(all_cells.filter(cell => painting.is_open(cell)))
}

pub const grid_lines: Text = List.filled_by(columns - 1, x => "M{x + 1} 0v{rows}").join("")
  + List.filled_by(rows - 1, y => "M0 {y + 1}h{columns}").join("")
