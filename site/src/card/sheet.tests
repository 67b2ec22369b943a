import ./painting { pierced, sketch }
import ./staircase { Point }

pub fn sheet_of(lines: [Str], openings: [Str] = []) -> Sheet {
  Sheet.of(pierced(sketch(lines), openings)) else panic("the sketch has an overhang")
}

test "the painting starts inside the margin" {
  sheet = sheet_of(["3"])
  expect sheet.square(2, 22).facing == :level
  expect sheet.square(3, 22) == Square { facing: :upright, start: Point { height: 0, depth: 3 } }
  expect sheet.square(4, 22).facing == :level
}

test "one overhang is enough to refuse the sheet" {
  expect Sheet.of(sketch(["2222", "2221"])) is none
  expect Sheet.of(sketch(["2221", "2221"])) is not none
}

test "an opening's waste is its upright square, and not the ledge or the floor beside it" {
  sheet = sheet_of(["3"], openings: ["x", "x"])
  expect List.filled_by(sheet_length, slot => slot).filter(slot => sheet.is_waste(3, slot))
    == [22, 26]
}
