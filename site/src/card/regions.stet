// Finds the connected patches of equal values in a grid.

// The grid is given a line at a time, and each line has `width` values. Two places get the same
// number if a path of equal values leads from one to the other, without going diagonally.
pub fn number_regions<T: Equal>(values: [T], width: Int) -> List<Int> {
  require width > 0
  claim result.size == values.size

  // Neighbors that match are never left apart.
  claim every at in 0..values.size {
    if at >= width and values[at - width] == values[at] { result[at - width] == result[at] }
  }

  claim every at in 1..values.size {
    if at % width > 0 and values[at - 1] == values[at] { result[at - 1] == result[at] }
  }

  // A region's number is a place that has its value, so different values never share a region.
  claim every at, number in result { 0 <= number < values.size and values[number] == values[at] }

  // A region is in one piece: a wall that parts no matching neighbors can't divide it.
  claim every sides: List<Bool> {
    if parts_no_match(sides, values, width) {
      every at, number in result { sides[number] == sides[at] }
    }
  }

  var numbers = List<Int>()
  for at in 0..values.size {
    joins_before = at % width > 0 and values[at - 1] == values[at]
    joins_below = at >= width and values[at - width] == values[at]
    if joins_before and joins_below { renumber(edit numbers, numbers[at - 1], numbers[at - width]) }
    numbers.push(
      if joins_below { numbers[at - width] } else if joins_before { numbers[at - 1] } else { at }
    )
  }

  numbers
}

// `sides` says which side of a wall each place is on.
pub spec fn parts_no_match<T: Equal>(sides: [Bool], values: [T], width: Int) -> Bool {
  width > 0 and sides.size == values.size and every at in 0..values.size {
    (if at >= width and values[at - width] == values[at] { sides[at - width] == sides[at] })
      and (if at % width > 0 and values[at - 1] == values[at] { sides[at - 1] == sides[at] })
  }
}

fn renumber(edit numbers: List<Int>, from: Int, to: Int) {
  claim numbers == (old numbers).map(number => if number == from { to } else { number })

  if from == to { return }
  for edit number in numbers {
    if number == from { number = to }
  }
}
