import ../card/painting { all_cells, sketch }

fn drag(tool: Tool, path: [(Int, Int)], on: Painting, is_mirrored: Bool = false) -> Painting {
  cells = path.map(((column, row)) => Cell { column, row })
  var stroke = Stroke(tool, :depth(5), is_mirrored, cells[0])
  for cell in cells { stroke.move_to(cell) }
  stroke.applied_to(on)
}

test "a quick brush leaves no gaps" {
  expect drag(:brush, [(0, 0), (3, 1), (3, 3)], Painting {})
    == sketch(["...5", "...5", "..55", "55.."])
}

test "a block goes by where the drag ends, and not by where it has been" {
  expect drag(:block, [(2, 1), (9, 9), (1, 0)], Painting {}) == sketch([".55", ".55"])
}

test "a fill stops at another depth, and doesn't leak through a corner" {
  expect drag(:fill, [(0, 0)], sketch(["212", "221", "2.1"])) == sketch(["512", "551", "5.1"])
}

test "a mirrored fill keeps to the patch that's on the other side" {
  before = sketch(["111.........................221"])
  expect drag(:fill, [(0, 0)], before, is_mirrored: true)
    == sketch(["555.........................225"])
}

test "mirrored strokes keep a painting symmetrical" (strokes: List<(Tool, Depth, Cell, Cell)>) {
  var painting = Painting {}
  for (tool, depth, from, to) in strokes {
    var stroke = Stroke(tool, :depth(depth), true, from)
    stroke.move_to(to)
    painting = stroke.applied_to(painting)
    expect painting.depth(from) == depth
  }

  expect all_cells.all(cell => painting.depth(cell) == painting.depth(mirrored(cell)))
}
