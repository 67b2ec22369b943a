import ../card/bounds { whole_sheet }
import ../card/measures { sheet_length, sheet_width }
import ../card/sheet { sheet_of }

fn all_shadows(lines: [Str], openings: [Str] = []) -> Text {
  spots = List.filled_by(sheet_width * sheet_length, at => {
    Spot { strip: at % sheet_width, slot: at / sheet_width }
  })

  shadows_on(spots, sheet_of(lines, openings: openings), whole_sheet)
}

test "an empty card has no shadows" { expect all_shadows([]) == "" }

test "a box's shadow crosses the floor to its right, and climbs the back" {
  expect all_shadows(["1", "1"]) == "M4 25h1l-1 1zM4 24h1v1h-1zM4 23l1 1h-1z"
}

test "light falls through an opening, and the rest of the shadow stays" {
  expect all_shadows(["1", "1"], openings: ["x", "."]) == "M4 25h1l-1 1zM4 23l1 1h-1z"
  expect all_shadows(["1", "1"], openings: [".", "x"]) == "M4 24h1v1h-1zM4 23l1 1h-1z"
}
