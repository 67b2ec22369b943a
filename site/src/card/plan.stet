// All that the page says about a painting.
import ./column { folds_flat, is_overhang, steps_back }
import ./held { held_unless_on_building, is_held, unheld_paper }
import ./marks { cell_behind, cells_to_mark, is_marked_for, is_on_building }
import ./measures { CardSize, columns, margin }
import ./necks { CrookedStrip, count_apart, crooked_strips }
import ./painting { Cell, Painting }
import ./panels { Panel, are_panels_of, panels_of }
import ./sheet { Sheet, Spot, column_under }
import ./straight_strips {
  StraightStrip, count_narrowest, paper_in, straight_strips, strips_are_on_building,
  strips_have_paper,
}
import ./template { Template }

pub type Plan {
  // If there are overhangs, they're propped up here, so that there's always a card to look at.
  pub readonly sheet: Sheet,
  pub readonly panels: List<Panel>,
  pub readonly overhangs: List<Cell>,
  pub readonly unheld: List<Spot>,
  pub readonly thin_strips: List<StraightStrip>,
  pub readonly crooked_strips: List<CrookedStrip>,
  pub readonly template: Template?,
}
  claim are_panels_of(@panels, @sheet)
  claim every spot: Spot {
    @unheld.has(spot) == (not @sheet.is_waste(spot.strip, spot.slot) and not is_held(@sheet, spot))
  }
  // Every warning has cells to mark on the grid.
  claim every spot in @unheld { is_on_building(@sheet, spot) }
  claim every thin in @thin_strips {
    every spot: Spot { not thin.takes_in(spot) or is_on_building(@sheet, spot) }
  }
  claim every thin in @thin_strips {
    any spot: Spot {
      thin.takes_in(spot) and not @sheet.is_waste(spot.strip, spot.slot)
    }
  }
  claim every crooked in @crooked_strips { crooked.is_paper_of(@sheet) }

pub fn Plan.of(painting: Painting, size: CardSize) -> Plan {
  // A template is offered just when every column folds flat and all the paper is held, and the
  // cells at fault are marked otherwise.
  claim (result.template is not none) == (painting.folds_flat() and result.unheld.is_empty())
  claim result.overhangs.is_empty() == painting.folds_flat()
  claim every cell: Cell {
    result.overhangs.has(cell) == is_overhang(painting.depths[cell.column], cell.row)
  }

  // What's offered is the building as it was painted, and never a mended one.
  claim if result.template is some(template) {
    result.sheet.shows(painting) and result.sheet.opens(painting) and template.makes(result.sheet)
  }

  claim result.template is none or every panel in result.panels {
    every spot in panel.spots { is_held(result.sheet, spot) }
  }

  // One that can't be offered is previewed with its overhangs propped up.
  claim Sheet.of(painting.propped()) == result.sheet

  // A card that's offered lists each straight strip that's too thin, and no other.
  claim if result.template is some(template) {
    every thin: StraightStrip {
      result.thin_strips.has(thin) == (thin.is_cut_by(template) and thin.may_tear(size))
    }
  }

  // Until then, just those that are in or beside a column with an overhang are left out.
  claim every thin: StraightStrip {
    is_thin = thin.is_cut_by(Template.of(result.sheet)) and thin.may_tear(size)
    result.thin_strips.has(thin) == (is_thin and not is_near_overhang(thin, painting))
  }

  claim result.thin_strips.all_distinct(thin => thin)

  // Only an overhang holds back a crooked strip too.
  claim if result.template is some(template) {
    result.crooked_strips
      == crooked_strips(result.sheet, size, paper_in(straight_strips(template, size), result.sheet))
  }

  // The other claims say nothing of a call that panics.
  claim never panics

  overhangs = painting.overhangs()
  standing = if overhangs.is_empty() { painting } else { painting.propped() }
  sheet = Sheet.of(standing) else panic("a painting with no overhangs always folds")
  template = Template.of(sheet)
  panels = panels_of(sheet)
  unheld = unheld_paper(sheet, panels)
  prove every spot in unheld { is_on_building(sheet, spot) } by {
    held_unless_on_building(sheet, spot)
  }

  prove every thin: StraightStrip {
    every spot: Spot {
      if thin.is_cut_by(template) and thin.takes_in(spot) { is_on_building(sheet, spot) }
    }
  } by {
    strips_are_on_building(standing, sheet, template, thin, spot)
  }

  prove every thin: StraightStrip {
    not thin.is_cut_by(template) or any spot: Spot {
      thin.takes_in(spot) and not sheet.is_waste(spot.strip, spot.slot)
    }
  } by {
    strips_have_paper(sheet, template, thin)
  }

  straight = straight_strips(template, size)
  crooked = crooked_strips(sheet, size, paper_in(straight, sheet))
  Plan {
    panels,
    thin_strips: straight.filter(thin => is_settled(thin, painting)),
    crooked_strips: crooked.filter(strip => strip.spots.all(spot => is_calm(spot, painting))),
    template: if overhangs.is_empty() and unheld.is_empty() { template } else { none },
    sheet,
    overhangs,
    unheld,
  }
}

// It leaves out the rest of the plan, since it's asked at every move of a stroke.
pub fn can_cut_under(painting: Painting) -> Bool {
  claim every size: CardSize {
    result == (Plan.of(painting.cut_under(), size).template is not none)
  }

  claim never panics

  sheet = Sheet.of(painting.cut_under()) else panic("a painting that's propped up always folds")
  unheld_paper(sheet, panels_of(sheet)).is_empty()
}

pub spec fn is_near_overhang(thin: StraightStrip, painting: Painting) -> Bool {
  any column in 0..columns {
    thin.strips().from - 1 <= margin + column <= thin.strips().to
      and not steps_back(painting.depths[column])
  }
}

// A strip that's in or beside a column with an overhang may change once that's mended.
fn is_settled(thin: StraightStrip, painting: Painting) -> Bool {
  claim result == not is_near_overhang(thin, painting)

  for strip in thin.strips().from - 1..=thin.strips().to {
    if not folds_flat(column_under(painting, strip)) { return false }
  }

  true
}

// The same, for one square of a crooked strip.
fn is_calm(spot: Spot, painting: Painting) -> Bool {
  [-1, 0, 1].all(side => folds_flat(column_under(painting, spot.strip + side)))
}

pub fn Plan.thin_count(self) -> Int {
  count_narrowest(@thin_strips) + count_apart(@crooked_strips, paper_in(@thin_strips, @sheet))
}

pub fn Plan.thin_spots(self) -> Set<Spot> {
  claim every spot: Spot {
    is_straight = not @sheet.is_waste(spot.strip, spot.slot)
      and any thin in @thin_strips { thin.takes_in(spot) }
    result.has(spot) == (is_straight or any crooked in @crooked_strips { crooked.spots.has(spot) })
  }

  claim never panics

  var spots = paper_in(@thin_strips, @sheet)
  for crooked in @crooked_strips { spots.extend(crooked.spots) }
  spots
}

pub fn Plan.thin_cells(self) -> List<Cell> {
  claim every cell: Cell {
    result.has(cell)
      == ((any thin in @thin_strips { is_marked_for(paper_of(thin, @sheet), @sheet, cell) })
        or any crooked in @crooked_strips { is_marked_for(crooked.spots, @sheet, cell) })
  }

  claim every thin in @thin_strips {
    any cell: Cell { is_marked_for(paper_of(thin, @sheet), @sheet, cell) }
  }

  claim every crooked in @crooked_strips {
    any cell: Cell { is_marked_for(crooked.spots, @sheet, cell) }
  }

  claim never panics

  var cells = Set<Cell>()
  for at, thin in @thin_strips {
    invariant every cell: Cell {
      cells.has(cell) == any earlier in @thin_strips[..at] {
        is_marked_for(paper_of(earlier, @sheet), @sheet, cell)
      }
    }

    cells.extend(cells_to_mark(paper_of(thin, @sheet), @sheet))
  }

  spec straight = cells
  for at, crooked in @crooked_strips {
    invariant every cell: Cell {
      cells.has(cell)
        == (straight.has(cell)
          or any earlier in @crooked_strips[..at] { is_marked_for(earlier.spots, @sheet, cell) })
    }

    cells.extend(cells_to_mark(crooked.spots, @sheet))
  }

  cells.keys()
}

fn paper_of(thin: StraightStrip, sheet: Sheet) -> List<Spot> {
  claim every spot: Spot {
    result.has(spot) == (thin.takes_in(spot) and not sheet.is_waste(spot.strip, spot.slot))
  }

  paper_in([thin], sheet).keys()
}

// Nothing is marked until the overhangs are mended, since that may change what's held.
pub fn Plan.unheld_spots(self) -> List<Spot> {
  if @overhangs.is_empty() { @unheld } else { [] }
}

pub fn Plan.unheld_cells(self) -> List<Cell> {
  claim every cell: Cell {
    result.has(cell)
      == (@overhangs.is_empty() and any spot in @unheld { cell_behind(@sheet, spot) == cell })
  }

  claim result.all_distinct(cell => cell)
  claim never panics

  Set.of(@unheld_spots().map(spot => cell_behind(@sheet, spot))).keys()
}
