import random

// A painting that's drawn as lines of depths, with the ground last. It starts at the left edge.
pub fn sketch(lines: [Str]) -> Painting {
  var painting = Painting {}
  for row, line in lines.reversed() {
    for column, mark in line.bytes {
      depth = Depth.of(Int(mark.to_digit(10) else 0)) else panic("a sketch is too deep")
      painting.set_depth(Cell { column, row }, depth)
    }
  }

  painting
}

// Cuts out the cells that are marked x, in lines that are laid out as a sketch's are.
pub fn pierced(painting: Painting, lines: [Str]) -> Painting {
  var opened = painting
  for row, line in lines.reversed() {
    for column, mark in line.bytes {
      if mark == 'x' { opened.set_ink(Cell { column, row }, :opening) }
    }
  }

  opened
}

pub fn closed_up(painting: Painting) -> Painting {
  var closed = painting
  for cell in all_cells {
    if painting.is_open(cell) { closed.set_ink(cell, :blank) }
  }

  closed
}

// Generated cells hardly ever match their neighbors. So this lays walls one over another, inks a
// few cells, and cuts slots, which often come in close pairs.
pub fn random_building(seed: u64) -> Painting {
  var rng = random.new(seed), painting = Painting {}
  for _ in 0..rng.below(9) {
    (left, height, depth) = (rng.below(columns), 1 + rng.below(rows), Depth(1 + rng.below(8)))
    for column in left..min(left + 1 + rng.below(if rng.below(3) == 0 { 3 } else { 25 }), columns) {
      for row in 0..height { painting.set_depth(Cell { column, row }, depth) }
    }
  }

  for _ in 0..20 {
    painting.set_ink(all_cells[rng.below(all_cells.size)], Ink.all[1 + rng.below(3)])
  }

  for _ in 0..rng.below(20) {
    start = all_cells[rng.below(all_cells.size)]
    (is_upright, length, gap) = (rng.below(2) == 0, 1 + rng.below(2) * rng.below(17), rng.below(4))
    for step in 0..length {
      for side in [0, gap] {
        place = if is_upright { start.moved(side, step) } else { start.moved(step, side) }
        if place is some(cell) { painting.set_ink(cell, :opening) }
      }
    }
  }

  painting.propped()
}

test "a lintel over a doorway is marked" {
  gate = sketch(["333", "3.3", "3.3"])
  expect gate.overhangs() == [Cell { column: 1, row: 2 }]
  expect gate.extra_paper() == 6
  expect gate.propped() == sketch(["333", "333", "333"])
  expect gate.trimmed() == sketch(["3.3", "3.3", "3.3"])
}

test "the sheet is too short by its neediest column, and not by their sum" {
  expect sketch(["142", "..."]).extra_paper() == 8
}

test "an empty painting has nothing to mark" {
  expect Painting {}.overhangs().is_empty() and Painting {}.extra_paper() == 0
}

test "a wall that's trimmed away takes its window with it" {
  var painting = sketch(["2", "."])
  painting.set_ink(Cell { column: 0, row: 1 }, :window)
  expect painting.trimmed() == Painting {}
}

test "a wall that's only moved keeps its window, and so does the sky" {
  var painting = sketch(["3", "1"])
  for row in 0..3 { painting.set_ink(Cell { column: 0, row }, :window) }
  expect painting.propped() == Painting { ..painting, depths: sketch(["3", "3"]).depths }
  expect painting.trimmed() == Painting { ..painting, depths: sketch(["1", "1"]).depths }
}

test "an opening overhangs as paper would, and closes if it's trimmed right back" {
  painting = pierced(sketch(["33", ".1"]), ["xx", ".."])
  expect painting.overhangs().size == 2
  expect painting.propped() == pierced(sketch(["33", "33"]), ["xx", ".."])
  expect painting.trimmed() == pierced(sketch([".1", ".1"]), [".x", ".."])
}

test "cutting under opens just the cells that come forward, and replaces their ink" {
  var painting = pierced(sketch(["333", "313", "3.3"]), ["x..", "...", "..."])
  for row in 1..3 { painting.set_ink(Cell { column: 1, row }, :window) }
  var expected = pierced(sketch(["333", "333", "333"]), ["x..", ".x.", ".x."])
  expected.set_ink(Cell { column: 1, row: 2 }, :window)
  expect painting.cut_under() == expected
}
