import ../card/plan { Plan }

test "each example can be made on Large or Medium with no warnings" (example: Example) {
  plan = Plan.of(example.painting(), each(:large, :medium))
  expect plan.overhangs == []
  expect plan.thin_cells() == []
  expect plan.template is not none
}

test "the gatehouse has a passage that's open to the ground, and cut windows" {
  gatehouse = Example.gatehouse.painting()
  for (column, row) in [(15, 0), (15, 5), (7, 4), (23, 4)] {
    expect gatehouse.is_open(Cell { column, row })
  }
}
