import ../card/measures { columns, half_length, margin, rows }
import ../card/painting { Cell, all_cells, sketch }
import ../helpers { numbers_in }

fn drawing_of(painting: Painting, size: CardSize) -> Drawing {
  Drawing.of(Plan.of(painting, size), painting, size) else panic("the painting doesn't fold")
}

pub fn path_in(file: Str, id: Str) -> Text {
  (_, some(rest)) = file.cut_text("id=\"{id}\" d=\"") else panic("the file has no {id}")
  rest.cut('"').0
}

// Each stroke's x, y and length.
fn strokes(path: Str) -> List<(Int, Int, Int)> {
  numbers_in(path).map(n => n.to_int_clamped()).chunks(3).list().map(n => (n[0], n[1], n[2]))
}

// Folds one strip as a person would, knowing only the lines in the file. It gives the height and
// depth of each square, from the bottom of the page up, and whether that's upright.
fn fold_by_hand(file: Str, x: Int) -> List<(Int, Int, Bool)> {
  mountains = strokes(path_in(file, "mountain")).filter(fold => fold.0 <= x < fold.0 + fold.2)
  valleys = strokes(path_in(file, "valley")).filter(fold => fold.0 <= x < fold.0 + fold.2)
  var squares = List<(Int, Int, Bool)>(), height = 0, depth = half_length, turns = 0
  for y in reverse 1..=sheet_length {
    turns += valleys.count(fold => fold.1 == y) - mountains.count(fold => fold.1 == y)
    expect turns == 0 or turns == 1
    squares.push((height, depth, turns == 1))
    if turns == 1 { height += 1 } else { depth -= 1 }
  }

  expect (height, depth) == (half_length, 0)
  squares
}

test "cutting and folding the file gives back the painting" (rough: Painting, size: CardSize) {
  painting = rough.propped()
  file = drawing_of(painting, size).svg_file()
  strips = List.filled_by(sheet_width, x => fold_by_hand(file, x))
  for cell in all_cells {
    expect strips[margin + cell.column].has((cell.row, painting.depth(cell), true))
  }

  cuts = strokes(path_in(file, "cut").cut('z').1 else "")
  for x in 1..sheet_width {
    for slot in 0..sheet_length {
      is_cut = cuts.any(cut => cut.0 == x and cut.1 <= sheet_length - 1 - slot < cut.1 + cut.2)
      expect is_cut == (strips[x - 1][slot] != strips[x][slot])
    }
  }
}

test "a window is printed where its wall is cut from" {
  var painting = sketch(["33", "33"])
  painting.set_ink(Cell { column: 1, row: 1 }, :window)
  expect path_in(drawing_of(painting, :large).svg_file(), "ink") == "M4.26 26.2h0.48v0.6h-0.48z"
}

test "a square prints at its true size, and the page fits A4 and Letter" (size: CardSize) {
  drawing = drawing_of(Painting {}, size)
  box = numbers_in(drawing.view_box())
  expect (F64(drawing.width_mm()) / box[2]).is_near(F64(size.square_mm), 0.001)
  expect (F64(drawing.height_mm()) / box[3]).is_near(F64(size.square_mm), 0.001)
  expect drawing.width_mm() <= 210 - 20 and drawing.height_mm() <= 279 - 20
}
