// One press, drag and release of a tool. It's kept apart from the painting until it's finished,
// so that it can be shown as it's made and dropped if it's interrupted.
import ../card/measures { Depth, columns }
import ../card/painting { Cell, Ink, Painting }

pub type Tool = brush | block | fill
pub type Paint = depth(Depth) | ink(Ink)

pub type Stroke { tool: Tool, paint: Paint, is_mirrored: Bool, path: List<Cell> }
  claim not @path.is_empty()

pub fn Stroke.new(tool: Tool, paint: Paint, is_mirrored: Bool, start: Cell) -> Stroke {
  Stroke { tool, paint, is_mirrored, path: [start] }
}

pub fn Stroke.move_to(edit self, cell: Cell) {
  if @path.last() != cell { @path.push(cell) }
}

pub fn Stroke.applied_to(self, before: Painting) -> Painting {
  var painting = before
  for cell in @cells(before) {
    match @paint {
      :depth(depth) => painting.set_depth(cell, depth)
      :ink(ink) => painting.set_ink(cell, ink)
    }
  }

  painting
}

fn Stroke.cells(self, painting: Painting) -> List<Cell> {
  match @tool {
    :brush => @with_twins(trail(@path))
    :block => @with_twins(block_between(@path[0], @path[@path.size - 1]))
    // A fill's twin finds its own edges, since the painting may not be symmetrical.
    :fill => @with_twins([@path[0]]).flat_map(start => patch_round(start, painting))
  }
}

fn Stroke.with_twins(self, take cells: List<Cell>) -> List<Cell> {
  if @is_mirrored { cells + cells.map(mirrored) } else { cells }
}

pub fn mirrored(cell: Cell) -> Cell { Cell { ..cell, column: columns - 1 - cell.column } }

// A quick drag skips cells, so each two that were reported are joined by a line.
fn trail(path: [Cell]) -> List<Cell> {
  var cells: List<Cell> = [path[0]]
  for i in 1..path.size {
    (from, to) = (path[i - 1], path[i])
    steps = max((to.column - from.column).abs(), (to.row - from.row).abs())
    for step in 1..=steps {
      column = part_way(from.column, to.column, step, steps)
      cells.push(Cell { column, row: part_way(from.row, to.row, step, steps) })
    }
  }

  cells
}

// It rounds to the nearest cell.
fn part_way(from: Int, to: Int, step: Int, steps: Int) -> Int {
  from + (2 * (to - from) * step + steps).floor_div(2 * steps)
}

fn block_between(a: Cell, b: Cell) -> List<Cell> {
  var cells = List<Cell>()
  for column in min(a.column, b.column)..=max(a.column, b.column) {
    for row in min(a.row, b.row)..=max(a.row, b.row) { cells.push(Cell { column, row }) }
  }

  cells
}

fn patch_round(start: Cell, painting: Painting) -> List<Cell> {
  painting.patches().first_where(patch => patch.has(start)) else panic("every cell is in a patch")
}
