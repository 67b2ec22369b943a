fn is_near(a: Vector, b: Vector) -> Bool { (a.x - b.x).hypot(a.y - b.y) < 0.000001 }

test "a shut card's back lies on its floor, and an open one's lies beyond it" {
  shut = Camera.of(Pose { opening: 0.0, turn: 20.0, tilt: 25.0 }, whole_sheet)
  expect is_near(shut.up, shut.out) and not shut.sees_inside

  flat = Camera.of(Pose { opening: 180.0, turn: 20.0, tilt: 25.0 }, whole_sheet)
  expect is_near(flat.up, flat.out * -1.0) and flat.sees_inside
}

test "the inside comes into view when the back passes the line of sight" {
  expect not Camera.of(Pose { opening: 29.0, turn: 0.0, tilt: 30.0 }, whole_sheet).sees_inside
  expect Camera.of(Pose { opening: 31.0, turn: 0.0, tilt: 30.0 }, whole_sheet).sees_inside
}

test "the whole card is in the picture" (opening: u8, turn: i8, tilt: u8, bounds: Bounds) {
  pose = Pose { opening: F64(opening), turn: F64(turn), tilt: F64(tilt) }
  for card in [whole_sheet, bounds] {
    (low, high) = Camera.of(pose, card).extent()
    expect low.x > 1.9 and low.y > 1.9 and high.x < 54.1 and high.y < 44.1
  }
}

test "a card of any shape stands in the middle of the picture, and fills it" (bounds: Bounds) {
  (low, high) = Camera.of(standing_pose, bounds).extent()
  expect is_near(low + high, Vector { x: 56.0, y: 46.0 })
  expect low.x < 2.1 or low.y < 2.1
}
