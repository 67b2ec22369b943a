// Places the flat card's pieces in a picture of the card. There's no perspective, so each piece
// needs only a matrix, and its paths stay the same however the card is opened or turned.
import ../card/bounds { Bounds, whole_sheet }
import ../card/panels { Plane }

pub const picture_width = 56.0
pub const picture_height = 46.0
const border = 2.0

// A step or a place in the picture, with y pointing down.
pub data Vector { x: F64 = 0.0, y: F64 = 0.0 }
pub Vector is vector

// The angles are in degrees. The floor lies on the table, and the back is `opening` away from it.
// The viewer has walked `turn` to the right, and looks down by `tilt`.
pub data Pose { opening: F64, turn: F64, tilt: F64 }

pub const standing_pose = Pose { opening: 90.0, turn: 22.0, tilt: 23.0 }

// Where the spine's left end is drawn, and how one square along each of the card's axes looks.
pub data Camera {
  bounds: Bounds,
  origin: Vector,
  across: Vector,
  up: Vector,
  out: Vector,
  sees_inside: Bool,
}

// A smaller card is brought closer, until it fills the picture as the whole sheet does.
pub fn Camera.of(pose: Pose, bounds: Bounds) -> Camera {
  closeness = aimed(standing_pose, bounds).room() / aimed(standing_pose, whole_sheet).room()
  aimed(pose, bounds).framed(1.2 * closeness)
}

fn aimed(pose: Pose, bounds: Bounds) -> Camera {
  (opening, turn, tilt) =
    (pose.opening.to_radians(), pose.turn.to_radians(), pose.tilt.to_radians())
  across = Vector { x: turn.cos(), y: turn.sin() * tilt.sin() }
  out = Vector { x: -turn.sin(), y: turn.cos() * tilt.sin() }
  up = Vector { y: -tilt.cos() } * opening.sin() + out * opening.cos()

  // The back shows its inner side for as long as its picture isn't mirrored.
  sees_inside = across.x * up.y - across.y * up.x < 0.0
  Camera { bounds, origin: Vector {}, across, up, out, sees_inside }
}

// How many times larger the card could be drawn, and still fit.
fn Camera.room(self) -> F64 {
  (low, high) = @extent()
  span = high - low
  min((picture_width - 2.0 * border) / span.x, (picture_height - 2.0 * border) / span.y)
}

// Centers the card, and shrinks it if it wouldn't fit.
fn Camera.framed(self, full_scale: F64) -> Camera {
  (low, high) = @extent()
  scale = min(full_scale, @room())
  middle = Vector { x: picture_width, y: picture_height } / 2.0
  Camera {
    ..self,
    origin: middle - (low + high) * (scale / 2.0),
    across: @across * scale,
    up: @up * scale,
    out: @out * scale,
  }
}

fn Camera.extent(self) -> (Vector, Vector) {
  var low = @origin, high = @origin
  for across in [0, @bounds.width()] {
    for (height, depth) in [(0, 0), (@bounds.half, 0), (0, @bounds.half)] {
      corner = @place(across, height, depth)
      low = Vector { x: min(low.x, corner.x), y: min(low.y, corner.y) }
      high = Vector { x: max(high.x, corner.x), y: max(high.y, corner.y) }
    }
  }

  (low, high)
}

pub fn Camera.place(self, across: Int, height: Int, depth: Int) -> Vector {
  @origin + @across * F64(across) + @up * F64(height) + @out * F64(depth)
}

// Takes the flat card, drawn with its top edge at y = 0, to where it would be if all of it were
// in this plane.
pub fn Camera.transform(self, plane: Plane) -> Text {
  (down, corner) = match plane {
    :upright(depth) => (@up * -1.0, @place(0, @bounds.half + depth, depth))
    :level(height) => (@out, @place(0, height, height - @bounds.half))
  }

  numbers = [@across.x, @across.y, down.x, down.y, corner.x, corner.y]
  "matrix({numbers.map(number => number.to_fixed(4)).join(" ")})"
}
