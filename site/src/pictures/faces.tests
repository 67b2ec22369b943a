import ../card/painting { sketch }

fn order(sees_inside: Bool) -> List<Plane> {
  painting = sketch(["..11", "2211"])
  farthest_first(faces_of(Plan.of(painting, :large), painting), sees_inside).map(face => face.plane)
}

test "from inside, a ledge is painted between the walls that it passes" {
  expect order(true)
    == [:level(0), :upright(0), :level(1), :level(2), :upright(1), :level(1), :upright(2)]
}

test "from outside, the back covers the building, and the floor is still under it all" {
  expect order(false)
    == [:level(0), :upright(2), :level(1), :upright(1), :level(1), :level(2), :upright(0)]
}
