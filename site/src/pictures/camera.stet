// Places the flat sheet's pieces in a picture of the card. There's no perspective, so each piece
// needs only a matrix, and its paths stay the same however the card is opened or turned.
import ../card/measures { half_length, sheet_width }
import ../card/panels { Plane }

pub const picture_width = 56.0
pub const picture_height = 46.0
const border = 2.0

// A step or a place in the picture, with y pointing down.
pub data Vector { x: F64 = 0.0, y: F64 = 0.0 }
pub Vector is vector

// The angles are in degrees. The floor lies on the table, and the back is `opening` away from it.
// The viewer has walked `turn` to the right, and looks down by `tilt`.
pub data Pose { opening: F64, turn: F64, tilt: F64 }

// Where the spine's left end is drawn, and how one square along each of the card's axes looks.
pub data Camera { origin: Vector, across: Vector, up: Vector, out: Vector, sees_inside: Bool }

pub fn Camera.of(pose: Pose) -> Camera {
  (opening, turn, tilt) =
    (pose.opening.to_radians(), pose.turn.to_radians(), pose.tilt.to_radians())
  across = Vector { x: turn.cos(), y: turn.sin() * tilt.sin() }
  out = Vector { x: -turn.sin(), y: turn.cos() * tilt.sin() }
  up = Vector { y: -tilt.cos() } * opening.sin() + out * opening.cos()

  // The back shows its inner side for as long as its picture isn't mirrored.
  sees_inside = across.x * up.y - across.y * up.x < 0.0
  Camera { origin: Vector {}, across, up, out, sees_inside }.framed()
}

// Centers the card, and shrinks it if it wouldn't fit.
fn Camera.framed(self) -> Camera {
  (low, high) = @bounds()
  span = high - low
  scale =
    min(1.2, min((picture_width - 2.0 * border) / span.x, (picture_height - 2.0 * border) / span.y))
  middle = Vector { x: picture_width, y: picture_height } / 2.0
  Camera {
    ..self,
    origin: middle - (low + high) * (scale / 2.0),
    across: @across * scale,
    up: @up * scale,
    out: @out * scale,
  }
}

fn Camera.bounds(self) -> (Vector, Vector) {
  var low = @origin, high = @origin
  for across in [0, sheet_width] {
    for (height, depth) in [(0, 0), (half_length, 0), (0, half_length)] {
      corner = @place(across, height, depth)
      low = Vector { x: min(low.x, corner.x), y: min(low.y, corner.y) }
      high = Vector { x: max(high.x, corner.x), y: max(high.y, corner.y) }
    }
  }

  (low, high)
}

pub fn Camera.place(self, across: Int, height: Int, depth: Int) -> Vector {
  @origin + @across * F64(across) + @up * F64(height) + @out * F64(depth)
}

// Takes the flat sheet, drawn with its top edge at y = 0, to where it would be if all of it were
// in this plane.
pub fn Camera.transform(self, plane: Plane) -> Text {
  (down, corner) = match plane {
    :upright(depth) => (@up * -1.0, @place(0, half_length + depth, depth))
    :level(height) => (@out, @place(0, height, height - half_length))
  }

  numbers = [@across.x, @across.y, down.x, down.y, corner.x, corner.y]
  "matrix({numbers.map(number => number.to_fixed(4)).join(" ")})"
}
