// Joins matching neighbors into panels, which are the flat pieces between the cuts and folds.
import ./bounds { Bounds, whole_sheet }
import ./measures { sheet_length, sheet_width }
import ./regions { number_regions, parts_no_match }
import ./sheet { Sheet, Spot }
import ./staircase { Square }

part proofs/panels

pub type Plane = upright(depth: Int) | level(height: Int)

pub fn plane_of(square: Square) -> Plane {
  match square.facing {
    :upright => :upright(square.start.depth)
    :level => :level(square.start.height)
  }
}

pub data Panel { plane: Plane, spots: List<Spot> }

pub spec fn are_panels_of(panels: [Panel], sheet: Sheet) -> Bool {
  share_out_paper(panels, sheet) and every panel in panels {
    panel.lies_flat(sheet)
      and ends_at_lines(panel.spots, sheet, whole_sheet)
      and panel.is_one_piece(sheet)
  }
}

// Each square of paper is in just one panel, and waste is in none.
spec fn share_out_paper(panels: [Panel], sheet: Sheet) -> Bool {
  has_all = every spot: Spot {
    (any panel in panels { panel.spots.has(spot) }) == not sheet.is_waste(spot.strip, spot.slot)
  }

  has_all and every i, panel in panels {
    panel.spots.all_distinct(spot => spot) and every earlier in 0..i {
      every spot in panel.spots { not panels[earlier].spots.has(spot) }
    }
  }
}

spec fn Panel.lies_flat(self, sheet: Sheet) -> Bool {
  every spot in @spots {
    square = sheet.square(spot.strip, spot.slot)
    match @plane {
      :upright(depth) => square.facing == :upright and square.start.depth == depth
      :level(height) => square.facing == :level and square.start.height == height
    }
  }
}

// Whether both are paper and b is just past a, with no cut or fold between them.
pub spec fn are_joined(a: Spot, b: Spot, sheet: Sheet) -> Bool {
  if sheet.is_waste(a.strip, a.slot) or sheet.is_waste(b.strip, b.slot) { return false }
  (first, second) = (sheet.square(a.strip, a.slot), sheet.square(b.strip, b.slot))
  (b.strip == a.strip + 1 and b.slot == a.slot and first == second)
    or (b.strip == a.strip and b.slot == a.slot + 1 and first.facing == second.facing)
}

// Whether these squares are bounded only by cuts, folds and the card's edges.
pub spec fn ends_at_lines(spots: [Spot], sheet: Sheet, bounds: Bounds) -> Bool {
  every a: Spot {
    every b: Spot {
      if bounds.has(a) and bounds.has(b) and are_joined(a, b, sheet) {
        spots.has(a) == spots.has(b)
      }
    }
  }
}

// Whatever is cut out along the lines has all of this panel, or none of it.
spec fn Panel.is_one_piece(self, sheet: Sheet) -> Bool {
  not @spots.is_empty() and every piece: List<Spot> {
    if ends_at_lines(piece, sheet, whole_sheet) {
      every spot in @spots { piece.has(spot) == piece.has(@spots[0]) }
    }
  }
}

// The floor comes first.
pub fn panels_of(sheet: Sheet) -> List<Panel> {
  claim are_panels_of(result, sheet)

  planes = List.filled_by(
    sheet_width * sheet_length,
    at => plane_at(sheet, at % sheet_width, at / sheet_width),
  )

  numbers = number_regions(planes, sheet_width)
  prove every a: Spot {
    every b: Spot {
      if are_joined(a, b, sheet) { numbers[index_of(a)] == numbers[index_of(b)] }
    }
  } by {
    joined_just_in_plane(a, b, sheet)
    prove planes[index_of(a)] == planes[index_of(b)]
  }

  prove every piece: List<Spot> {
    if ends_at_lines(piece, sheet, whole_sheet) {
      every spot: Spot {
        sheet.is_waste(spot.strip, spot.slot)
          or piece.has(spot) == sides_of(piece, sheet)[numbers[index_of(spot)]]
      }
    }
  } by {
    piece_parts_no_match(piece, sheet, planes)
    prove every spot: Spot {
      sides_of(piece, sheet)[numbers[index_of(spot)]] == sides_of(piece, sheet)[index_of(spot)]
    }
  }

  var panels = Map<Int, Panel>()
  for at, number in numbers {
    invariant every spot: Spot {
      if index_of(spot) < at and planes[index_of(spot)] is not none {
        panels.has(numbers[index_of(spot)])
      }
    }

    invariant every key, panel in panels {
      0 <= key < planes.size
        and planes[key] == panel.plane
        and not panel.spots.is_empty()
        and every spot: Spot {
          panel.spots.has(spot) == (index_of(spot) < at and numbers[index_of(spot)] == key)
        }
    }

    invariant every _, panel in panels { panel.spots.all_distinct(spot => spot) }

    plane = planes[at] else continue
    edit panel = panels.get_or_insert(number, Panel { plane, spots: [] })
    panel.spots.push(spot_at(at))
  }

  panels.values()
}

// Waste has none.
fn plane_at(sheet: Sheet, strip: Int, slot: Int) -> Plane? {
  if sheet.is_waste(strip, slot) { none } else { plane_of(sheet.square(strip, slot)) }
}

fn spot_at(at: Int) -> Spot { Spot { strip: at % sheet_width, slot: at / sheet_width } }
