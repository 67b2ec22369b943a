import ../card/bounds { whole_sheet }
import ../card/painting { random_building, sketch }
import ../svg_helpers { tiles_in }

fn order(sees_inside: Bool) -> List<Plane> {
  painting = sketch(["..11", "2211"])
  faces = faces_of(Plan.of(painting, :large), painting, whole_sheet)
  farthest_first(faces, sees_inside).map(face => face.plane)
}

test "from inside, a ledge is painted between the walls that it passes" {
  expect order(true)
    == [:level(0), :upright(0), :level(1), :level(2), :upright(1), :level(1), :upright(2)]
}

test "from outside, the back covers the building, and the floor is still under it all" {
  expect order(false)
    == [:level(0), :upright(2), :level(1), :upright(1), :level(1), :level(2), :upright(0)]
}

test "the faces have each square of a fitted card's paper once, and no other" (seed: u64) {
  painting = random_building(seed)
  (plan, bounds) = (Plan.of(painting, :large), Bounds.fitting(painting, :large))
  var paper = List<(Int, Int)>()
  for x in 0..bounds.width() {
    for y in 0..bounds.length() {
      if not plan.sheet.is_waste(bounds.left + x, 24 + bounds.half - y) { paper.push((x, y)) }
    }
  }

  expect tiles_in(faces_of(plan, painting, bounds).map(face => face.paper)) == paper
}
