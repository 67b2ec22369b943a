// Reads SVG back, for the tests of the pictures, the printout and the downloaded file. Places are
// an x and a y, counted in squares from 0 at the picture's top left corner.

// The color and dashes of a cut, a mountain and a valley.
pub const looks: List<(Text, Text)> = [
  ("#111111", "none"),
  ("#d02b2b", "0.34 0.12 0.08 0.12 0.34 0"),
  ("#1f63d0", "0.2 0.1333"),
]

pub const labels: List<Text> = ["Cut", "Mountain fold", "Valley fold"]

pub fn numbers_in(text: Str) -> List<F64> {
  var spaced = ""
  for c in text.chars {
    spaced.push_char(if c.is_digit() or c is '.' | '-' { c } else { ' ' })
  }

  spaced.words().list().filter_map(word => word.to_float())
}

// The unit squares in some paths that are made of rectangles one unit high.
pub fn tiles_in(paths: [Text]) -> List<(Int, Int)> {
  var tiles = List<(Int, Int)>()
  for run in numbers_in(paths.join("")).map(n => n.to_int_clamped()).chunks(5) {
    for x in run[0]..run[0] + run[2] { tiles.push((x, run[1])) }
  }

  tiles.sorted()
}

// `text` is whatever comes before the next tag.
pub data Tag { name: Text, attributes: Map<Text, Text>, text: Text }

pub fn Tag.get(self, name: Str) -> Text { @attributes.get(name) else panic("there's no {name}") }

pub fn tags_in(file: Str) -> List<Tag> {
  var tags = List<Tag>()
  for piece in file.split('<') {
    (inside, some(text)) = piece.cut('>') else continue
    (name, some(rest)) = inside.cut(' ') else continue
    var attributes = Map<Text, Text>()
    for pair in rest.split('"').list().chunks(2) {
      if pair is [label, value] { attributes[label.trim().cut('=').0] = value }
    }

    tags.push(Tag { name, attributes, text })
  }

  tags
}

pub fn tag_in(file: Str, id: Str) -> Tag {
  tags_in(file).first_where(tag => tag.attributes.get("id") == id) else panic("there's no {id}")
}

pub fn path_in(file: Str, id: Str) -> Text { tag_in(file, id).get("d") }

// Each stroke's x, y and length.
pub fn strokes(path: Str) -> List<(Int, Int, Int)> {
  numbers_in(path).map(n => n.to_int_clamped()).chunks(3).list().map(n => (n[0], n[1], n[2]))
}

// The cuts that run along the sheet, which are drawn with v, or across it, with h.
pub fn cuts_in(file: Str, letter: Str) -> List<(Int, Int, Int)> {
  path = path_in(file, "cut").cut('z').1 else panic("the card's edge isn't cut")
  path.split('M').list().filter(cut => cut.contains(letter)).flat_map(cut => strokes(cut))
}

// The width and length of the card's own edge.
pub fn edge_of(file: Str) -> (Int, Int) {
  edge = numbers_in(path_in(file, "cut").cut('z').0).map(n => n.to_int_clamped())
  [0, 0, width, length, back] = edge else panic("the card's edge isn't a box at the corner")
  expect back == -width
  (width, length)
}

// The squares that the file marks as waste, by their top left corners.
pub fn waste_in(file: Str) -> Set<(Int, Int)> {
  var waste = Set<(Int, Int)>()
  if not file.contains(`id="waste"`) { return waste }
  for box in numbers_in(path_in(file, "waste")).map(n => n.to_int_clamped()).chunks(5) {
    for x in box[0]..box[0] + box[2] {
      for y in box[1]..box[1] + box[3] { expect waste.add((x, y)) }
    }
  }

  waste
}
