// All that the page says about a painting.
import ./bounds { whole_sheet }
import ./column { folds_flat, is_overhang, steps_back }
import ./held { held_unless_on_building, is_held, unheld_paper }
import ./marks { cell_behind, cells_to_mark, is_marked_for, is_on_building }
import ./measures { CardSize, columns, margin }
import ./painting { Cell, Painting }
import ./panels { Panel, are_panels_of, panels_of }
import ./runs { Run }
import ./sheet { Sheet, Spot, column_under }
import ./straight_strips { StraightStrip }
import ./template { Template }
import ./thin_strips {
  ThinStrip, count_places, has_straight, paper_in, repeats_no_straight, thin_strips,
}

// Why there's no template.
pub type Refusal = overhangs | unheld_paper

pub type Plan {
  // If there are overhangs, they're propped up here, so that there's always a card to look at.
  pub readonly sheet: Sheet,
  pub readonly panels: List<Panel>,
  pub readonly overhangs: List<Cell>,
  pub readonly unheld: List<Spot>,
  pub readonly thin_strips: List<ThinStrip>,
  pub readonly template: Template?,
}
  claim are_panels_of(@panels, @sheet)
  claim every spot: Spot {
    @unheld.has(spot)
      == (not @sheet.is_waste(spot.strip, spot.slot) and not is_held(@sheet, spot, whole_sheet))
  }
  claim (@template is not none) == (@overhangs.is_empty() and @unheld.is_empty())
  // Every warning has cells to mark on the grid.
  claim every spot in @unheld { is_on_building(@sheet, spot) }
  claim every thin in @thin_strips { thin.is_paper_of(@sheet) }

pub fn Plan.of(painting: Painting, size: CardSize) -> Plan {
  // A template is offered just when every column folds flat and all the paper is held, and the
  // cells at fault are marked otherwise.
  claim (result.template is not none) == (painting.folds_flat() and result.unheld.is_empty())
  claim result.overhangs.is_empty() == painting.folds_flat()
  claim every cell: Cell {
    result.overhangs.has(cell) == is_overhang(painting.depths[cell.column], cell.row)
  }

  // What's offered is the building as it was painted, and never a mended one.
  claim if result.template is some(template) {
    result.sheet.shows(painting) and result.sheet.opens(painting) and template.makes(result.sheet)
  }

  claim result.template is none or every panel in result.panels {
    every spot in panel.spots { is_held(result.sheet, spot, whole_sheet) }
  }

  // One that can't be offered is previewed with its overhangs propped up.
  claim Sheet.of(painting.propped()) == result.sheet

  // A card that's offered lists each straight strip that's too thin, and no other.
  claim if result.template is some(template) {
    every strip: StraightStrip {
      has_straight(result.thin_strips, strip)
        == (strip.is_cut_by(template) and strip.may_tear(size))
    }
  }

  // Until then, just those that are in or beside a column with an overhang are left out.
  claim every strip: StraightStrip {
    is_thin = strip.is_cut_by(Template.of(result.sheet)) and strip.may_tear(size)
    has_straight(result.thin_strips, strip)
      == (is_thin and not is_near_overhang(strip.strips(), painting))
  }

  claim repeats_no_straight(result.thin_strips)

  // Only an overhang holds back a strip of any shape.
  claim if result.template is some(template) {
    result.thin_strips == thin_strips(result.sheet, template, size)
  }

  // The other claims say nothing of a call that panics.
  claim never panics

  overhangs = painting.overhangs()
  standing = if overhangs.is_empty() { painting } else { painting.propped() }
  sheet = Sheet.of(standing) else panic("a painting with no overhangs always folds")
  template = Template.of(sheet)
  panels = panels_of(sheet)
  unheld = unheld_paper(sheet, panels)
  prove every spot in unheld { is_on_building(sheet, spot) } by {
    held_unless_on_building(sheet, spot)
  }

  settled = thin_strips(sheet, template, size).filter(thin => is_settled(thin, painting))
  Plan {
    panels,
    thin_strips: settled,
    template: if overhangs.is_empty() and unheld.is_empty() { template } else { none },
    sheet,
    overhangs,
    unheld,
  }
}

// Overhangs come first, since mending them may change what's held.
pub fn Plan.refusal(self) -> Refusal? {
  claim (result is none) == (@template is not none)
  claim (result == :overhangs) == not @overhangs.is_empty()

  if not @overhangs.is_empty() { return :overhangs }
  if @unheld.is_empty() { none } else { :unheld_paper }
}

pub fn Plan.thin_count(self) -> Int { count_places(@thin_strips) }

pub fn Plan.thin_spots(self) -> Set<Spot> {
  claim every spot: Spot {
    result.has(spot) == any thin in @thin_strips { thin.paper.has(spot) }
  }

  claim never panics

  paper_in(@thin_strips)
}

pub fn Plan.thin_cells(self) -> List<Cell> {
  claim every cell: Cell {
    result.has(cell) == any thin in @thin_strips { is_marked_for(thin.paper, @sheet, cell) }
  }

  claim every thin in @thin_strips {
    any cell: Cell { is_marked_for(thin.paper, @sheet, cell) }
  }

  claim never panics

  var cells = Set<Cell>()
  for at, thin in @thin_strips {
    invariant every cell: Cell {
      cells.has(cell)
        == any earlier in @thin_strips[..at] { is_marked_for(earlier.paper, @sheet, cell) }
    }

    cells.extend(cells_to_mark(thin.paper, @sheet))
  }

  cells.keys()
}

// Nothing is marked until the overhangs are mended.
pub fn Plan.unheld_spots(self) -> List<Spot> {
  if @refusal() == :unheld_paper { @unheld } else { [] }
}

pub fn Plan.unheld_cells(self) -> List<Cell> {
  claim every cell: Cell {
    result.has(cell)
      == (@overhangs.is_empty() and any spot in @unheld { cell_behind(@sheet, spot) == cell })
  }

  claim result.all_distinct(cell => cell)
  claim never panics

  Set.of(@unheld_spots().map(spot => cell_behind(@sheet, spot))).keys()
}

// It leaves out the rest of the plan, since it's asked at every move of a stroke.
pub fn can_cut_under(painting: Painting) -> Bool {
  claim every size: CardSize {
    result == (Plan.of(painting.cut_under(), size).template is not none)
  }

  claim never panics

  sheet = Sheet.of(painting.cut_under()) else panic("a painting that's propped up always folds")
  unheld_paper(sheet, panels_of(sheet)).is_empty()
}

// Thin paper that's in or beside a column with an overhang may change once that's mended.
fn is_settled(thin: ThinStrip, painting: Painting) -> Bool {
  claim result == not is_near_overhang(thin.strips(), painting)

  strips = thin.strips()
  for strip in strips.from - 1..=strips.to {
    if not folds_flat(column_under(painting, strip)) { return false }
  }

  true
}

pub spec fn is_near_overhang(strips: Run, painting: Painting) -> Bool {
  any column in 0..columns {
    strips.from - 1 <= margin + column <= strips.to and not steps_back(painting.depths[column])
  }
}
