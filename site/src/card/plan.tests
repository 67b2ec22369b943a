import ./painting { pierced, sketch }

test "an overhang withholds the template, but a thin strip doesn't" {
  expect Plan.of(sketch(["44", "43"]), :large).template is none

  post = Plan.of(sketch(["8"]), :large)
  expect post.template is not none and post.thin_cells() == [Cell { column: 0, row: 0 }]
}

test "a thin strip is reported near an overhang only if mending that can't change it" {
  plan = Plan.of(sketch(["...8", "8..."]), :large)
  expect plan.overhangs == [Cell { column: 3, row: 1 }]
  expect plan.thin_cells() == [Cell { column: 0, row: 0 }]
}

test "a thin strip right beside an overhang waits until that's mended" {
  post = Cell { column: 1, row: 0 }
  for lines in [["1..", ".8."], ["..1", ".8."]] {
    painting = sketch(lines)
    expect Plan.of(painting, :large).thin_strips.is_empty()
    expect Plan.of(painting.propped(), :large).thin_cells() == [post]
    expect Plan.of(painting.trimmed(), :large).thin_cells() == [post]
  }

  expect Plan.of(sketch(["1...1", "..8.."]), :large).thin_cells() == [Cell { column: 2, row: 0 }]
}

test "an opening isn't marked for the thin ledge on it, while its strip has paper to mark" {
  plan = Plan.of(pierced(sketch(["88"; 7]), ["x.", "..", "..", "..", "..", "..", ".."]), :medium)
  expect plan.thin_cells().size == 13 and not plan.thin_cells().has(Cell { column: 0, row: 6 })
}

test "a thin ledge between two openings is marked on the one under it" {
  painting = pierced(sketch(["11111111111", "22222222222"]), ["..xxxxxxx..", "..xxxxxxx.."])
  plan = Plan.of(painting, :large)
  expect plan.template is not none and plan.thin_strips.size == 1
  expect plan.thin_cells() == List.filled_by(7, i => Cell { column: 2 + i, row: 0 })
}

test "a thin bar waits for an overhang that's in or beside one of its columns" {
  for (sky, count) in [(".1", 0), (".....1", 0), (".........1", 0), ("1", 1), ("..........1", 1)] {
    painting = pierced(sketch([sky, "", "", "", ""]), ["..xxxxxxx", "", "..xxxxxxx"])
    found = Plan.of(painting, :large).thin_strips
    expect found.count(thin => thin.shape is :straight(strip) and strip.course == :bar) == count
  }
}
