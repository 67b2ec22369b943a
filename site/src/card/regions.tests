test "the arms of a U are one region, and the end of a line doesn't touch the next" {
  expect number_regions([1, 0, 1, 1, 1, 1], 3) == [2, 1, 2, 2, 2, 2]
  expect number_regions([0, 1, 1, 0], 2) == [0, 1, 2, 3]
}

// Spreads from one place until nothing more can be reached.
fn reached_from(start: Int, values: [Bool], width: Int) -> Set<Int> {
  var reached = Set.of([start])
  for _ in 0..values.size {
    for a in 0..values.size {
      for b in 0..values.size {
        distance = (a % width - b % width).abs() + (a / width - b / width).abs()
        if distance == 1 and values[a] == values[b] and reached.has(a) { reached.add(b) }
      }
    }
  }

  reached
}

test "two places share a number just if a path joins them" (values: [Bool; 20]) {
  numbers = number_regions(values, 5)
  for a in 0..20 {
    reached = reached_from(a, values, 5)
    for b in 0..20 { expect (numbers[a] == numbers[b]) == reached.has(b) }
  }
}
