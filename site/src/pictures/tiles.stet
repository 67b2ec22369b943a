// SVG paths for shapes that are made of unit squares.

// A tile is named by its top left corner, with y pointing down.
pub type Tiles = Set<(Int, Int)>

// One rectangle for each horizontal run of tiles.
pub fn area(tiles: Tiles) -> Text {
  var path = ""
  for (x, y) in tiles {
    if tiles.has((x - 1, y)) { continue }
    var width = 1
    while tiles.has((x + width, y)) { width += 1 }
    path.add("M{x} {y}h{width}v1h-{width}z")
  }

  path
}

// One square for each tile. Neighbors then share their corners, so no pixel falls between them
// when they're drawn at a slant.
pub fn mosaic(tiles: Tiles) -> Text {
  var path = ""
  for (x, y) in tiles { path.add("M{x} {y}h1v1h-1z") }
  path
}

pub fn outline(tiles: Tiles) -> Text { outline_of_part(tiles, tiles) }

// As much of a shape's outline as runs along one part of it.
pub fn outline_of_part(part: Tiles, tiles: Tiles) -> Text {
  var path = ""
  for (x, y) in part {
    if not tiles.has((x, y - 1)) { path.add("M{x} {y}h1") }
    if not tiles.has((x, y + 1)) { path.add("M{x} {y + 1}h1") }
    if not tiles.has((x - 1, y)) { path.add("M{x} {y}v1") }
    if not tiles.has((x + 1, y)) { path.add("M{x + 1} {y}v1") }
  }

  path
}

expect area(Set.of([(3, 0), (2, 0), (2, 1)])) == "M2 0h2v1h-2zM2 1h1v1h-1z"
expect mosaic(Set.of([(2, 0), (3, 0)])) == "M2 0h1v1h-1zM3 0h1v1h-1z"
expect outline(Set.of([(0, 0), (1, 0)])) == "M0 0h1M0 1h1M0 0v1M1 0h1M1 1h1M2 0v1"
