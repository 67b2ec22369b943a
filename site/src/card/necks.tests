import random
import ./painting { Cell, Painting, all_cells, pierced, random_building, sketch }
import ./plan { Plan }
import ./runs { covers }
import ./thin_strips { ThinStrip }

fn crooked_in(painting: Painting, size: CardSize) -> List<ThinStrip> {
  Plan.of(painting, size).thin_strips.filter(thin => thin.shape == :crooked)
}

// The rows of a path across a hole, each of which shares just `neck` squares with the one before.
// It wanders and bulges at random, and is no wider than that at its ends.
fn winding_rows(seed: u64, neck: Int, length: Int) -> List<Run> {
  var rng = random.new(seed)
  loop {
    var path = [Run { from: 7, to: 7 + neck }].list()
    while path.size < length {
      from = 3 + rng.below(10)
      row = Run { from, to: from + neck + (if path.size == length - 1 { 0 } else { rng.below(3) }) }
      last = path[path.size - 1]
      if min(row.to, last.to) - max(row.from, last.from) == neck { path.push(row) }
    }

    if path.all(row => row.to <= 14) { return path }
  }
}

type NeckWidth = Int where 1 <= it <= 3
type PathLength = Int where 1 <= it <= 15

test "however paper winds across a hole, it's judged by its necks and its length" (
  seed: u64,
  neck: NeckWidth,
  length: PathLength,
  is_upright: Bool,
) {
  path = winding_rows(seed, neck, length)
  var painting = sketch(["22222222222222222"; 17]), paper = Set<Cell>()
  for cell in all_cells {
    (lane, step) = if is_upright {
      (cell.column, cell.row - 1)
    } else {
      (cell.row, cell.column - 1)
    }

    if not (2 <= lane < 15 and 0 <= step < length) { continue }
    if covers([path[step]], lane) { paper.add(cell) } else { painting.set_ink(cell, :opening) }
  }

  for size in CardSize.all {
    mm = neck * size.square_mm
    amber = Set.of(Plan.of(painting, size).thin_cells())
    if mm < 4 or (mm < 9 and length > 6 * neck) {
      expect paper.keys().all(cell => amber.has(cell))
    } else if size != :small {
      expect paper.keys().all(cell => not amber.has(cell))
    }
  }
}

test "each neck is counted, but not again at the end of a straight strip" {
  wall = sketch(["2222222222222222"; 6])
  necks = Plan.of(pierced(wall, ["....x......x", "..x......x..", "", ""]), :small)
  expect necks.thin_count() == 2 and necks.thin_cells().size == 4

  post = Plan.of(pierced(wall, ["..x.x", "", ""]), :small)
  expect post.thin_count() == 1 and post.thin_cells() == [Cell { column: 3, row: 2 }]
}

test "a neck between an opening and the end of a cut is marked" {
  plan = Plan.of(pierced(sketch(["222"]), ["....x", ""]), :small)
  expect plan.thin_cells() == [Cell { column: 3, row: 0 }, Cell { column: 3, row: 1 }]
}

test "a neck between the ends of two cuts gets no warning from an opening that's elsewhere" {
  // The cut on the fourth column's left ends just where the one on its right begins.
  steps = sketch(["1111", "2221111"])
  for painting in [steps, pierced(steps, ["..........x"])] {
    expect crooked_in(painting, :small).is_empty()
  }
}

test "a neck waits for an overhang that's in or beside its column" {
  for (sky, count) in [("..1", 0), ("...1", 0), ("....1", 0), (".1", 1), (".....1", 1)] {
    painting = pierced(sketch([sky] + List.filled(8, "")), ["....x", "..x..", "", ""])
    expect crooked_in(painting, :small).size == count
  }
}

test "a crooked strip's warning outlasts each mend" (seed: u64, size: CardSize, daub: Cell) {
  var painting = random_building(seed)
  painting.set_depth(daub, 8)
  shown = crooked_in(painting, size)
  for mended in [painting.propped(), painting.trimmed(), painting.cut_under()] {
    marked = Plan.of(mended, size).thin_spots()
    expect shown.all(crooked => crooked.paper.any(spot => marked.has(spot)))
  }
}
