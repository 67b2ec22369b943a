// The shadows that the building casts on the card.
//
// The light comes from the upper left at 45 degrees each way, as in an architect's drawing. A ray
// like that keeps to one slot of the sheet, and drops by one square for each that it crosses, so a
// shadow always covers whole halves of squares.
import ../card/bounds { Bounds }
import ../card/measures { max_depth }
import ../card/sheet { Sheet, Spot }
import ../card/staircase { Square }
import ./flat { tile_of }

// A path on the flat card for the shadows that fall on these squares.
pub fn shadows_on(spots: [Spot], sheet: Sheet, bounds: Bounds) -> Text {
  var path = ""
  for spot in spots {
    (x, y) = tile_of(spot, bounds)
    is_upright = sheet.square(spot.strip, spot.slot).facing == :upright

    // A shadow's edge slopes one way across a wall, and the other way across a ledge.
    left = is_shaded(sheet, spot, 1, if is_upright { 1 } else { 2 })
    right = is_shaded(sheet, spot, 2, if is_upright { 2 } else { 1 })
    if left or right { path.add("M{x} {y}{halves(is_upright, left, right)}") }
  }

  path
}

table halves(is_upright: Bool, left: Bool, right: Bool) -> Str {
  _     | true  | true => "h1v1h-1z"
  true  | true  | _    => "l1 1h-1z"
  true  | false | _    => "h1v1z"
  false | true  | _    => "h1l-1 1z"
  false | false | _    => "m1 0v1h-1z"
}

// Follows the ray back from a point, which is given in thirds across and along its square.
fn is_shaded(sheet: Sheet, spot: Spot, across: Int, along: Int) -> Bool {
  height = height_in_thirds(sheet.square(spot.strip, spot.slot), along)
  for strip in max(spot.strip - max_depth - 1, 0)..spot.strip {
    if sheet.is_waste(strip, spot.slot) { continue }
    rise = height_in_thirds(sheet.square(strip, spot.slot), along) - height
    if (3 * spot.strip + across - rise).floor_div(3) == strip { return true }
  }

  false
}

fn height_in_thirds(square: Square, along: Int) -> Int {
  3 * square.start.height + (if square.facing == :upright { along } else { 0 })
}
