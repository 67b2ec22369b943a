// The shapes of the windows and doors that are inked on a building.
import ../card/painting { Cell, Ink, Painting }

// Which of a cell's neighbors carry on its shape.
pub data Joins { left: Bool = false, right: Bool = false, above: Bool = false, below: Bool = false }

const inset = 0.2

// The path for a cell's ink, when that cell is drawn as this tile.
pub fn ink_path(painting: Painting, cell: Cell, tile: (Int, Int)) -> Text {
  shape(painting.ink(cell), joins_of(painting, cell), F64(tile.0), F64(tile.1))
}

fn joins_of(painting: Painting, cell: Cell) -> Joins {
  // An arch that reaches the ground or a ledge is a door, and has no sill.
  is_standing =
    cell.moved(0, -1).map(under => painting.depth(under) > painting.depth(cell)) else true
  Joins {
    left: matches(painting, cell, -1, 0),
    right: matches(painting, cell, 1, 0),
    above: matches(painting, cell, 0, 1),
    below: matches(painting, cell, 0, -1) or (painting.ink(cell) == :arch and is_standing),
  }
}

fn matches(painting: Painting, cell: Cell, right: Int, up: Int) -> Bool {
  other = cell.moved(right, up) else return false
  painting.ink(other) == painting.ink(cell) and painting.depth(other) == painting.depth(cell)
}

pub fn shape(ink: Ink, joins: Joins, x: F64, y: F64) -> Text {
  across = corner_radius(joins.left or joins.right)
  match ink {
    :blank | :opening => ""
    :window => "M{at(x + 0.26, y + inset)}h0.48v0.6h-0.48z"
    :arch => {
      height = 1.0 - inset - gap(joins.below)
      rounded_box(joins, x, y, (across, min(across, height)), (0.0, 0.0))
    }
    :round => {
      radii = (across, corner_radius(joins.above or joins.below))
      rounded_box(joins, x, y, radii, radii)
    }
  }
}

// A shape that's one cell wide has both corners in that cell, so each gets half of it.
fn corner_radius(is_joined: Bool) -> F64 {
  (if is_joined { 1.0 } else { 0.5 }) - inset
}

// It reaches the cell's edge on each side that's joined, and only its outer corners are rounded.
fn rounded_box(joins: Joins, x: F64, y: F64, upper: (F64, F64), lower: (F64, F64)) -> Text {
  (left, right) = (x + gap(joins.left), x + 1.0 - gap(joins.right))
  (top, bottom) = (y + gap(joins.above), y + 1.0 - gap(joins.below))
  a = unless(joins.above or joins.left, upper)
  b = unless(joins.above or joins.right, upper)
  c = unless(joins.below or joins.right, lower)
  d = unless(joins.below or joins.left, lower)
  "M{at(left, top + a.1)}{arc(a, left + a.0, top)}"
    + "L{at(right - b.0, top)}{arc(b, right, top + b.1)}"
    + "L{at(right, bottom - c.1)}{arc(c, right - c.0, bottom)}"
    + "L{at(left + d.0, bottom)}{arc(d, left, bottom - d.1)}z"
}

fn gap(is_joined: Bool) -> F64 {
  if is_joined { 0.0 } else { inset }
}

fn unless(is_joined: Bool, radii: (F64, F64)) -> (F64, F64) {
  if is_joined { (0.0, 0.0) } else { radii }
}

fn arc(radii: (F64, F64), x: F64, y: F64) -> Text {
  if radii.0 == 0.0 { "" } else { "A{at(radii.0, radii.1)} 0 0 1 {at(x, y)}" }
}

fn at(x: F64, y: F64) -> Text { "{x.round_to(2)} {y.round_to(2)}" }
