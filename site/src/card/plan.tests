import ./painting { sketch }

test "an overhang withholds the template, but a thin strip doesn't" {
  expect Plan.of(sketch(["44", "43"]), :large).template is none

  post = Plan.of(sketch(["8"]), :large)
  expect post.template is not none and post.thin_cells() == [Cell { column: 0, row: 0 }]
}

test "a thin strip is reported near an overhang only if mending that can't change it" {
  plan = Plan.of(sketch(["...8", "8..."]), :large)
  expect plan.overhangs == [Cell { column: 3, row: 1 }]
  expect plan.thin_cells() == [Cell { column: 0, row: 0 }]
}

test "a thin strip right beside an overhang waits until that's mended" {
  post = Cell { column: 1, row: 0 }
  for lines in [["1..", ".8."], ["..1", ".8."]] {
    painting = sketch(lines)
    expect Plan.of(painting, :large).thin_strips.is_empty()
    expect Plan.of(painting.propped(), :large).thin_cells() == [post]
    expect Plan.of(painting.trimmed(), :large).thin_cells() == [post]
  }

  expect Plan.of(sketch(["1...1", "..8.."]), :large).thin_cells() == [Cell { column: 2, row: 0 }]
}
