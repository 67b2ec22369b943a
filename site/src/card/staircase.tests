import ./column { column_of, propped }

// The strip as its runs of level and upright paper, from the front edge.
fn steps(column: Column) -> Text {
  staircase = Staircase.of(column) else return "refused"
  var runs = List<(Facing, Int)>()
  for square in staircase.squares {
    if runs.last() is some((facing, _)) and facing == square.facing {
      runs[runs.size - 1].1 += 1
    } else {
      runs.push((square.facing, 1))
    }
  }

  runs.map(((facing, length)) => "{facing.name} {length}").join(", ")
}

test "an empty column is the floor and then the back" {
  expect steps(column_of([])) == "level 25, upright 25"
}

test "each setback adds a ledge" {
  expect steps(column_of([5, 5, 2]))
    == "level 20, upright 2, level 3, upright 1, level 2, upright 22"
}

test "the tallest, deepest tower still leaves paper at both ends" {
  expect steps([8; rows]) == "level 17, upright 17, level 8, upright 8"
}

test "an overhang has no staircase" { expect steps(column_of([1, 2])) == "refused" }

test "half of any staircase is upright" (column: Column) {
  staircase = Staircase.of(propped(column)) else panic("a propped column was refused")
  expect staircase.squares.count(square => square.facing == :upright) == half_length
}
