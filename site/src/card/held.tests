import random
import ./measures { Depth }
import ./painting { Cell, Painting, random_building }
import ./panels { panels_of }
import ./sheet { sheet_of }
import ./template { Template }

// The strip, facing and height of each square that isn't held.
fn unheld_in(lines: [Str], openings: [Str]) -> List<Text> {
  sheet = sheet_of(lines, openings: openings)
  unheld_paper(sheet, panels_of(sheet)).map(spot => {
    square = sheet.square(spot.strip, spot.slot)
    "{spot.strip} {square.facing.name} {square.start.height}"
  })
}

test "one square of a fold is enough to hold a wall" {
  expect unheld_in(["11", "11"], ["..", "x."]).is_empty()
  expect unheld_in(["11", "11"], ["..", "xx"])
    == ["3 upright 1", "3 level 2", "4 upright 1", "4 level 2"]
}

test "touching at a corner joins nothing" {
  expect unheld_in(["11", "11"], ["x.", ".x"])
    == ["3 upright 0", "3 level 2", "4 upright 1", "4 level 2"]
}

test "a ledge is left to flap when its whole wall is cut out" {
  expect unheld_in(["1"], ["x"]) == ["3 level 1"]
}

test "a flap isn't held by going back over the fold that it hangs from" {
  expect unheld_in(["11", "21", "21"], ["..", "x.", ".."]) == ["3 upright 0", "3 level 2"]
}

test "a piece of the back is a panel of its own, once it's cut off from the rest" {
  expect unheld_in(["2.2", "2.2"], [".x.", "..."]) == ["4 upright 0"]
  expect unheld_in([], ["x", "."]).is_empty()
}

// It goes panel by panel, over the folds that the template draws.
fn unheld_by_panels(sheet: Sheet) -> Set<Spot> {
  (panels, template) = (panels_of(sheet), Template.of(sheet))
  var owners = Map<(Int, Int), Int>()
  for number, panel in panels {
    for spot in panel.spots { owners[(spot.strip, spot.slot)] = number }
  }

  var folds = Set<(Int, Int)>(), lines = List.filled(panels.size, Set<Int>())
  for (strip, slot), farther in owners {
    if covers(template.mountains[slot], strip) or covers(template.valleys[slot], strip) {
      nearer = owners.get((strip, slot - 1)) else panic("a fold is beside a hole")
      folds.add((nearer, farther))
      for number in [nearer, farther] { lines[number].add(slot) }
    }
  }

  floor = owners.get((0, 0)) else panic("there's no floor")
  back = owners.get((0, sheet_length - 1)) else panic("there's no back")
  var to_floor = Set.of([floor]), to_back = Set.of([back]), known = 0
  while known < to_floor.size + to_back.size {
    known = to_floor.size + to_back.size
    for (nearer, farther) in folds {
      if to_floor.has(nearer) { to_floor.add(farther) }
      if to_back.has(farther) { to_back.add(nearer) }
    }
  }

  var unheld = Set<Spot>()
  for number, panel in panels {
    is_steady = number == floor or number == back or lines[number].size > 1
    if not (is_steady and to_floor.has(number) and to_back.has(number)) {
      unheld.extend(panel.spots)
    }
  }

  unheld
}

test "the paper that isn't held agrees with going from panel to panel" (seed: u64) {
  sheet = Sheet.of(random_building(seed)) else panic("a propped painting was refused")
  expect Set.of(unheld_paper(sheet, panels_of(sheet))) == unheld_by_panels(sheet)
}

// Low, shallow and full of holes, so that walls and ledges often keep only a fold or two.
fn random_ruin(seed: u64) -> Painting {
  var rng = random.new(seed), painting = Painting {}
  for column in 0..columns {
    for row in 0..4 {
      painting.set_depth(Cell { column, row }, Depth(rng.below(4 - row / 2)))
      if rng.below(3) == 0 { painting.set_ink(Cell { column, row }, :opening) }
    }
  }

  painting.propped()
}

test "that's so too where panels have few folds left" (seed: u64) {
  sheet = Sheet.of(random_ruin(seed)) else panic("a propped painting was refused")
  expect Set.of(unheld_paper(sheet, panels_of(sheet))) == unheld_by_panels(sheet)
}
