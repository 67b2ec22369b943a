import ../card/painting { Cell, sketch }

test "any painting reads back as it was" (painting: Painting) {
  expect decode(encode(painting)) == painting
}

test "the format stays as it is, so that old links go on working" {
  var painting = sketch(["1.", "2.", "38"])
  painting.set_ink(Cell { column: 0, row: 0 }, :arch)
  painting.set_ink(Cell { column: 0, row: 1 }, :window)
  painting.set_ink(Cell { column: 1, row: 0 }, :round)
  expect encode(painting) == "mc1".pad_end(17, fill: '0') + "I".pad_end(510, fill: '0')
}

test "an opening has letters of its own, which keep its depth" {
  var painting = sketch(["8"])
  for row in 0..2 { painting.set_ink(Cell { column: 0, row }, :opening) }
  expect encode(painting) == "RJ".pad_end(527, fill: '0')
  expect decode("S".pad_end(527, fill: '0')) is none
}

test "a code that's cut short or has a stray letter is refused" {
  expect decode("") is none and decode("0".repeat(526)) is none
  expect decode("0".repeat(526) + "9") is none and decode("0".repeat(525) + "é") is none
}
