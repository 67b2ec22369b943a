import ../card/bounds { whole_sheet }
import ../card/measures { columns, half_length, margin, rows, sheet_length, sheet_width }
import ../card/painting { Cell, all_cells, closed_up, pierced, random_building, sketch }
import ../svg_helpers {
  Tag, cuts_in, edge_of, labels, looks, numbers_in, path_in, strokes, tag_in, tags_in, waste_in,
}
import ./ink { ink_path }

fn drawing_of(painting: Painting, size: CardSize, is_fitted: Bool = false) -> Drawing {
  bounds = if is_fitted { Bounds.fitting(painting, size) } else { whole_sheet }
  Drawing.of(Plan.of(painting, size), painting, size, bounds)
    else panic("the painting doesn't fold")
}

fn look_of(path: Tag) -> (Text, Text) { (path.get("stroke"), path.get("stroke-dasharray")) }

// Folds one strip as a person would, knowing only the lines in the file. It gives the height and
// depth of each square, from the bottom of the page up, and whether that's upright.
fn fold_by_hand(file: Str, x: Int) -> List<(Int, Int, Bool)> {
  mountains = strokes(path_in(file, "mountain")).filter(fold => fold.0 <= x < fold.0 + fold.2)
  valleys = strokes(path_in(file, "valley")).filter(fold => fold.0 <= x < fold.0 + fold.2)
  (_, length) = edge_of(file)
  var squares = List<(Int, Int, Bool)>(), height = 0, depth = length / 2, turns = 0
  for y in reverse 1..=length {
    turns += valleys.count(fold => fold.1 == y) - mountains.count(fold => fold.1 == y)
    expect turns == 0 or turns == 1
    squares.push((height, depth, turns == 1))
    if turns == 1 { height += 1 } else { depth -= 1 }
  }

  expect (height, depth) == (length / 2, 0)
  squares
}

test "cutting and folding the file gives back the painting" (rough: Painting, size: CardSize) {
  painting = closed_up(rough.propped())
  file = drawing_of(painting, size).svg_file()
  expect edge_of(file) == (sheet_width, sheet_length)
  strips = List.filled_by(sheet_width, x => fold_by_hand(file, x))
  for cell in all_cells {
    expect strips[margin + cell.column].has((cell.row, painting.depth(cell), true))
  }

  cuts = cuts_in(file, "v")
  expect cuts_in(file, "h").is_empty()
  for x in 1..sheet_width {
    for slot in 0..sheet_length {
      is_cut = cuts.any(cut => cut.0 == x and cut.1 <= sheet_length - 1 - slot < cut.1 + cut.2)
      expect is_cut == (strips[x - 1][slot] != strips[x][slot])
    }
  }
}

// Each edge of a square that these strokes run along, by its left or upper end.
fn edges_of(lines: [(Int, Int, Int)], right: Int, down: Int) -> Set<(Int, Int)> {
  Set.of(
    lines.flat_map(((x, y, length)) => List.filled_by(length, i => (x + i * right, y + i * down)))
  )
}

// The file for the same card with its openings closed is the one that the last test folds.
test "openings change a file just at their own edges, and only they fall out" (seed: u64) {
  painting = random_building(seed)
  file =
    Drawing.of(Plan.of(painting, :large), painting, :large, whole_sheet)?.svg_file() else return
  closed = drawing_of(closed_up(painting), :large).svg_file()
  waste = Set.of(all_cells.filter(cell => painting.is_open(cell)).map(cell => {
    (margin + cell.column, half_length - 1 - cell.row + painting.depth(cell))
  }))

  expect waste_in(file) == waste
  expect path_in(file, "ink").split('z').list().sorted()
    == path_in(closed, "ink").split('z').list().sorted()

  (along, across) = (edges_of(cuts_in(file, "v"), 0, 1), edges_of(cuts_in(file, "h"), 1, 0))
  closed_along = edges_of(cuts_in(closed, "v"), 0, 1)
  for x in 0..sheet_width {
    for y in 0..sheet_length {
      (here, left, above) = (waste.has((x, y)), waste.has((x - 1, y)), waste.has((x, y - 1)))
      expect along.has((x, y)) == if here or left { here != left } else { closed_along.has((x, y)) }
      expect across.has((x, y)) == (here != above)
    }
  }

  for id in ["mountain", "valley"] {
    folds = edges_of(strokes(path_in(closed, id)), 1, 0)
    expect edges_of(strokes(path_in(file, id)), 1, 0)
      == folds.filter(((x, y)) => not waste.has((x, y)) and not waste.has((x, y - 1)))
  }

  var kept = Set<(Int, Int)>(), pending: List<(Int, Int)> = [(0, 0)]
  while pending.pop() is some((x, y)) {
    if not (0 <= x < sheet_width and 0 <= y < sheet_length) or not kept.add((x, y)) { continue }
    if not along.has((x, y)) { pending.push((x - 1, y)) }
    if not along.has((x + 1, y)) { pending.push((x + 1, y)) }
    if not across.has((x, y)) { pending.push((x, y - 1)) }
    if not across.has((x, y + 1)) { pending.push((x, y + 1)) }
  }

  expect not kept.has_any(waste) and kept.size + waste.size == sheet_width * sheet_length
}

test "the file's key ends with the waste's gray, clear of the last label" (
  size: CardSize,
  is_fitted: Bool,
) {
  file = drawing_of(pierced(sketch(["33", "33"]), ["x."]), size, is_fitted: is_fitted).svg_file()
  tags = tags_in(file)
  [last, swatch, label] = tags[tags.size - 3..] else panic("the key is too short")
  expect (last.text, label.text) == ("Valley fold", "Waste")
  expect swatch.get("fill") == "#bdbdbd" and tag_in(file, "waste").get("fill") == "#bdbdbd"

  [x, y, width, height, _] = numbers_in(swatch.get("d")) else panic("the swatch isn't a box")
  (box, letter) = (numbers_in(tags[0].get("viewBox")), text_mm * 0.6 / F64(size.square_mm))
  label_x = numbers_in(label.get("x"))[0]
  expect numbers_in(last.get("x"))[0] + 11.0 * letter < x and x + width < label_x
  expect label_x + 5.0 * letter < box[0] + box[2] and label.get("y") == last.get("y")
  expect F64(edge_of(file).1) < y and y + height < box[1] + box[3]
}

test "a window is printed where its wall is cut from" {
  var painting = sketch(["33", "33"])
  painting.set_ink(Cell { column: 1, row: 1 }, :window)
  expect path_in(drawing_of(painting, :large).svg_file(), "ink") == "M4.26 26.2h0.48v0.6h-0.48z"
}

test "each cell's ink, and no other, is on the square that folds up into it" (rough: Painting) {
  painting = closed_up(rough.propped())
  file = drawing_of(painting, :large).svg_file()
  strips = List.filled_by(sheet_width, x => fold_by_hand(file, x))
  shapes = all_cells.map(cell => {
    x = margin + cell.column
    slot = strips[x].find((cell.row, painting.depth(cell), true)) else panic("a cell is missing")
    ink_path(painting, cell, (x, sheet_length - 1 - slot))
  })

  expect path_in(file, "ink").split('z').list().sorted()
    == shapes.join("").split('z').list().sorted()
}

test "the file has the whole sheet at its true size, in fine lines" {
  for (size, square_mm) in [(CardSize.small, 3.0), (:medium, 4.0), (:large, 5.0)] {
    svg = tags_in(drawing_of(Painting {}, size).svg_file())[0]
    [left, top, width, height] = numbers_in(svg.get("viewBox")) else panic("the viewBox is wrong")
    expect svg.get("width") == "{(width * square_mm).round().to_int_clamped()}mm"
    expect svg.get("height") == "{(height * square_mm).round().to_int_clamped()}mm"
    expect left < 0.0 and left + width > 37.0 and top < 0.0 and top + height > 50.0
    expect (numbers_in(svg.get("stroke-width"))[0] * square_mm).is_near(0.3, 0.001)
    expect svg.get("fill") == "none"
  }
}

test "a square prints at its true size, and the page fits A4 and Letter" (size: CardSize) {
  drawing = drawing_of(Painting {}, size)
  box = numbers_in(drawing.view_box())
  expect (F64(drawing.width_mm()) / box[2]).is_near(F64(size.square_mm), 0.001)
  expect (F64(drawing.height_mm()) / box[3]).is_near(F64(size.square_mm), 0.001)
  expect drawing.width_mm() <= 210 - 20 and drawing.height_mm() <= 279 - 20
}

test "even the shortest fold has gaps that can be seen, so it can't pass for a cut" (
  size: CardSize,
) {
  for line in [Line.mountain, :valley] {
    pattern = numbers_in(line.dashes)
    expect pattern.size % 2 == 0 and pattern.sum() < 1.001
    expect pattern[0] > 0.0 and pattern[1] * F64(size.square_mm) >= line_mm
  }
}

test "the file's cuts are solid, and each kind of fold has its own dashes" {
  file = drawing_of(sketch(["33"]), :large).svg_file()
  expect ["cut", "mountain", "valley"].map(id => look_of(tag_in(file, id))) == looks
}

test "each label in the file's key is beside a sample of the line that it names" (
  size: CardSize,
  is_fitted: Bool,
) {
  file = drawing_of(sketch(["33"]), size, is_fitted: is_fitted).svg_file()
  tags = tags_in(file)
  samples = tags.filter(tag => tag.name == "path" and not tag.attributes.has("id"))
  texts = tags.filter(tag => tag.name == "text")
  expect samples.map(look_of) == looks and texts.map(tag => tag.text) == labels
  expect texts.all(tag => tag.get("fill") == "black")

  // They take turns along one line, which is under the sheet and inside the picture.
  box = numbers_in(tags[0].get("viewBox"))
  var right = box[0]
  for i, sample in samples {
    [x, y, length] = numbers_in(sample.get("d")) else panic("a sample isn't one stroke")
    [label_x, label_y] = numbers_in("{texts[i].get("x")} {texts[i].get("y")}") else {
      panic("a label has no place")
    }

    expect right < x and length >= 1.0 and x + length < label_x < x + length + 1.0
    expect F64(edge_of(file).1) < y < label_y < min(y + 0.5, box[1] + box[3])

    // This is about where the label ends.
    right = label_x + F64(texts[i].text.size) * text_mm * 0.6 / F64(size.square_mm)
  }

  expect right < box[0] + box[2]
}

// Most random buildings fill the grid, so this keeps just a part of one.
fn small_building(seed: u64, first: Cell, last: Cell) -> Painting {
  var painting = random_building(seed)
  for cell in all_cells {
    is_between = (cell.column - first.column) * (cell.column - last.column) <= 0
    if not is_between or cell.row > min(first.row, last.row) { painting.set_depth(cell, 0) }
  }

  painting
}

test "a fitted file folds into the painting, and the shut card hides it" (
  seed: u64,
  first: Cell,
  last: Cell,
  size: CardSize,
) {
  painting = closed_up(small_building(seed, first, last))
  painted = all_cells.filter(cell => painting.depth(cell) > 0 or painting.ink(cell) != :blank)
  left = painted.map(cell => cell.column).min() else return
  file = drawing_of(painting, size, is_fitted: true).svg_file()
  (width, length) = edge_of(file)
  strips = List.filled_by(width, x => fold_by_hand(file, x))
  for cell in painted {
    expect strips[3 + cell.column - left].has((cell.row, painting.depth(cell), true))
  }

  for strip in strips {
    expect strip.all(
      ((height, depth, is_upright)) => height + depth + Int(is_upright) <= length / 2
    )
  }

  expect painted.map(cell => cell.column).max() == left + width - 7
  expect painted.map(cell => cell.row + 1 + max(painting.depth(cell), 3)).max() == length / 2
}

test "a fitted file has the whole sheet's lines, waste and ink, and they're all on its card" (
  seed: u64,
  first: Cell,
  last: Cell,
  size: CardSize,
) {
  painting = small_building(seed, first, last)
  if Plan.of(painting, size).template is none { return }
  whole = drawing_of(painting, size).svg_file()
  fitted = drawing_of(painting, size, is_fitted: true).svg_file()
  (width, length) = edge_of(fitted)
  (right, down) = (Bounds.fitting(painting, size).left, half_length - length / 2)
  for letter in ["v", "h"] {
    expect cuts_in(fitted, letter).map(((x, y, n)) => (x + right, y + down, n))
      == cuts_in(whole, letter)
  }

  expect cuts_in(fitted, "v").all(((x, y, n)) => 3 <= x <= width - 3 and 3 <= y and y + n < length)
  expect cuts_in(fitted, "h").all(((x, y, n)) => 3 <= x and x + n <= width - 3 and 3 <= y < length)
  for id in ["mountain", "valley"] {
    (folds, all_folds) = (strokes(path_in(fitted, id)), strokes(path_in(whole, id)))
    expect folds.size == all_folds.size
    expect edges_of(folds.map(((x, y, n)) => (x + right, y + down, n)), 1, 0)
      == edges_of(all_folds, 1, 0).filter(((x, y)) => y != half_length or 0 <= x - right < width)
  }

  expect Set.of(waste_in(fitted).keys().map(((x, y)) => (x + right, y + down))) == waste_in(whole)
  (shapes, all_shapes) = (ink_starts(fitted), ink_starts(whole))
  expect shapes.size == all_shapes.size
  for i, (x, y) in shapes {
    expect (x + F64(right)).is_near(all_shapes[i].0, 0.001)
      and (y + F64(down)).is_near(all_shapes[i].1, 0.001)
  }
}

fn ink_starts(file: Str) -> List<(F64, F64)> {
  path_in(file, "ink").split('M').list()[1..].map(numbers_in).map(n => (n[0], n[1]))
}

test "a fitted card is at its true size, in a picture that's no larger than the whole sheet's" (
  seed: u64,
  first: Cell,
  last: Cell,
  size: CardSize,
) {
  painting = closed_up(small_building(seed, first, last))
  (fitted, whole) = (drawing_of(painting, size, is_fitted: true), drawing_of(painting, size))
  (width, length) = edge_of(fitted.svg_file())
  [left, top, across, down] = numbers_in(fitted.view_box()) else panic("the viewBox is wrong")
  expect (F64(fitted.width_mm()) / across).is_near(F64(size.square_mm), 0.001)
  expect (F64(fitted.height_mm()) / down).is_near(F64(size.square_mm), 0.001)
  expect left < 0.0 and left + across > F64(width) and top < 0.0 and top + down > F64(length)
  expect fitted.width_mm() <= whole.width_mm() and fitted.height_mm() <= whole.height_mm()
}
