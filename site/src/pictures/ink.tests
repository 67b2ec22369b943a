import ../card/painting { sketch }
import ../svg_helpers { numbers_in }

fn with_arches(lines: [Str], cells: [(Int, Int)]) -> Painting {
  var painting = sketch(lines)
  for (column, row) in cells { painting.set_ink(Cell { column, row }, :arch) }
  painting
}

test "an arch has a round top, and a sill unless it's a door" {
  painting = with_arches(["2", "2", "2"], [(0, 0), (0, 2)])
  top = "M0.2 0.5A0.3 0.3 0 0 1 0.5 0.2L0.5 0.2A0.3 0.3 0 0 1 0.8 0.5"
  expect ink_path(painting, Cell { column: 0, row: 2 }, (0, 0)) == "{top}L0.8 0.8L0.2 0.8z"
  expect ink_path(painting, Cell { column: 0, row: 0 }, (0, 0)) == "{top}L0.8 1L0.2 1z"
}

test "a wide, low arch curves down to its sill, and no farther" {
  painting = with_arches(["22", "22"], [(0, 1), (1, 1)])
  expect ink_path(painting, Cell { column: 0, row: 1 }, (0, 0))
    == "M0.2 0.8A0.8 0.6 0 0 1 1 0.2L1 0.2L1 0.8L0.2 0.8z"
}

test "arches join up on one wall, but not across a cut" {
  painting = with_arches(["122", "222"], [(0, 1), (1, 1), (2, 1)])
  expect joins_of(painting, Cell { column: 1, row: 1 }) == Joins { right: true }
}

fn clearance(is_joined: Bool) -> F64 {
  if is_joined { 0.0 } else { 0.19 }
}

// Otherwise it would be printed across a cut or a fold, or leave a stray mark in its own frame.
test "a shape stays in its square, and off each side that isn't joined" (ink: Ink, joins: Joins) {
  var x = 0.0, y = 0.0, path = shape(ink, joins, 5.0, 9.0)
  expect path.is_empty() == (ink is :blank | :opening)
  for letter in ["M", "L", "A", "h", "v"] { path = path.replace(letter, ";{letter}") }
  for step in path.split(';') {
    numbers = numbers_in(step)
    last = numbers.last() else continue
    match step[0] {
      'h' => x += last
      'v' => y += last
      else => {
        x = numbers[numbers.size - 2]
        y = last
      }
    }

    expect 5.0 + clearance(joins.left) <= x <= 6.0 - clearance(joins.right)
    expect 9.0 + clearance(joins.above) <= y <= 10.0 - clearance(joins.below)
  }
}
