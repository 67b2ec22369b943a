import ./painting { sketch }

test "an overhang withholds the template, but a thin strip doesn't" {
  expect Plan.of(sketch(["44", "43"]), :large).template is none

  post = Plan.of(sketch(["8"]), :large)
  expect post.template is not none and post.thin_cells() == [Cell { column: 0, row: 0 }]
}

test "a thin strip is reported beside an overhang only if mending that can't change it" {
  plan = Plan.of(sketch(["...8", "8..."]), :large)
  expect plan.overhangs == [Cell { column: 3, row: 1 }]
  expect plan.thin_cells() == [Cell { column: 0, row: 0 }]
}
