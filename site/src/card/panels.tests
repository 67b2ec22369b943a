import ./painting { Painting, all_cells }
import ./runs { covers }
import ./sheet { sheet_of }
import ./template { Template }

fn sizes(lines: [Str]) -> List<(Plane, Int)> {
  panels_of(sheet_of(lines)).map(panel => (panel.plane, Int(panel.spots.size)))
}

test "a box adds a front and a roof, whose paper comes out of the floor and the back" {
  half = sheet_width * 25
  expect sizes([]) == [(:level(0), half), (:upright(0), half)]
  expect sizes(["444", "444"])
    == [(:level(0), half - 12), (:upright(4), 6), (:level(2), 12), (:upright(0), half - 6)]
}

test "two towers share a front if a wall joins them, but each has its own roof" {
  expect sizes(["2.2", "222"]).filter(((_, size)) => size < 100)
    == [(:upright(2), 5), (:level(1), 2), (:level(2), 2), (:level(2), 2)]
}

test "openings can divide a panel, and its parts don't join at a corner" {
  panels = panels_of(sheet_of(["22", "22"], openings: ["x.", ".x"]))
  expect panels.filter(panel => panel.plane == :upright(2)).map(panel => Int(panel.spots.size))
    == [1, 1]
}

test "paper is in one panel, and panels end just at the cuts and folds" (painting: Painting) {
  sheet = Sheet.of(painting.propped()) else panic("a propped painting was refused")
  template = Template.of(sheet)
  var owners = Map<(Int, Int), Int>()
  for number, panel in panels_of(sheet) {
    for spot in panel.spots {
      expect not owners.has((spot.strip, spot.slot))
      owners[(spot.strip, spot.slot)] = number
    }
  }

  expect owners.size == sheet_width * sheet_length - all_cells.count(cell => painting.is_open(cell))
  for (strip, slot), owner in owners {
    expect not covers(template.waste[strip], slot)
    if owners.get((strip - 1, slot)) is some(left) {
      expect (left != owner) == covers(template.cuts[strip], slot)
    }

    if owners.get((strip, slot - 1)) is some(nearer) {
      is_folded = covers(template.mountains[slot], strip) or covers(template.valleys[slot], strip)
      expect (nearer != owner) == is_folded
    }
  }
}
