import ./painting { pierced, random_building, sketch }
import ./panels { Plane, plane_of }
import ./plan { Plan }
import ./regions { number_regions }

fn half_of(painting: Painting, size: CardSize = :large) -> Int {
  Bounds.fitting(painting, size).half
}

test "a blank card stays full size" {
  expect Bounds.fitting(Painting {}, :large) == Bounds { left: 0, right: 37, half: 25 }
}

test "the card keeps three squares on each side, and above" {
  expect Bounds.fitting(sketch(["..1", "..22.1"]), :large) == Bounds { left: 2, right: 12, half: 5 }
}

test "ink and openings count as painted, even in the sky" {
  for ink in [painting.Ink.window, :arch, :round, :opening] {
    var sky = Painting {}
    sky.set_ink(Cell { column: 30, row: 16 }, ink)
    expect Bounds.fitting(sky, :large) == Bounds { left: 30, right: 37, half: 20 }
  }
}

test "the shut card hides a deep building, whichever cell reaches farthest" {
  expect half_of(sketch(["3"])) == 4 and half_of(sketch(["4"])) == 5
  expect half_of(sketch(["1.", "1.", "1.", "18", "18"])) == 10
  expect half_of(sketch(["8"; 17])) == 25
}

test "an overhang gets the card that it would have if it were propped up" {
  expect half_of(sketch(["8", ".", "."])) == 11
}

// A wall that's 8 deep and 20 wide, with a doorway that's one cell high.
fn gate(height: Int, doorway: Int) -> Painting {
  pierced(sketch(List.filled(height, "88888888888888888888")), [".{"x".repeat(doorway)}"])
}

test "the floor in front of a doorway is widened just where it would be too thin" {
  for (height, doorway, halves) in [
    (1, 0, [9, 9, 9]),
    (1, 6, [10, 9, 9]),
    (1, 7, [10, 10, 10]),
    (1, 12, [10, 10, 10]),
    (1, 13, [11, 11, 10]),
    (2, 12, [10, 10, 10]),
    (2, 13, [11, 11, 10]),
    (3, 18, [11, 11, 11]),
  ] {
    expect CardSize.all.map(size => half_of(gate(height, doorway), size: size)) == halves
  }
}

test "two doorways make one bar only if nothing stands between them" {
  wall = sketch(["88888888888"])
  expect half_of(pierced(wall, [".xxxx.xxxx."])) == 9
  expect half_of(pierced(wall, [".xxxxxxxxx."])) == 10
}

// The page counts the whole sheet's panels.
test "trimming the card splits no panel, and loses none" (seed: u64, size: CardSize) {
  painting = random_building(seed)
  (plan, bounds) = (Plan.of(painting, size), Bounds.fitting(painting, size))
  planes: List<Plane?> = List.filled_by(bounds.width() * bounds.length(), at => {
    (strip, slot) = (bounds.left + at % bounds.width(), bounds.front() + at / bounds.width())
    if plan.sheet.is_waste(strip, slot) { none } else { plane_of(plan.sheet.square(strip, slot)) }
  })

  var pieces = Set<Int>()
  for at, number in number_regions(planes, bounds.width()) {
    if planes[at] is not none { pieces.add(number) }
  }

  expect pieces.size == plan.panels.size
}
