import ../card/plan { Plan }

test "each example can be made at full size with no warnings" (example: Example) {
  plan = Plan.of(example.painting(), :large)
  expect plan.overhangs == []
  expect plan.thin_cells() == []
}
