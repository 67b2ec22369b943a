// All that the page says about a painting.
import ./column { folds_flat, is_overhang }
import ./measures { CardSize }
import ./painting { Cell, Painting }
import ./panels { Panel, panels_of }
import ./sheet { Sheet, Spot, column_under }
import ./template { Template }
import ./thin_strips { ThinStrip, cell_behind, spots_in, thin_strips }

pub type Plan {
  // If there are overhangs, they're propped up here, so that there's always a card to look at.
  pub readonly sheet: Sheet,
  pub readonly panels: List<Panel>,
  pub readonly overhangs: List<Cell>,
  pub readonly thin_strips: List<ThinStrip>,
  pub readonly template: Template?,
}

pub fn Plan.of(painting: Painting, size: CardSize) -> Plan {
  // A template is offered just when every column folds flat, and the cells at fault are marked
  // otherwise.
  claim (result.template is not none) == painting.folds_flat()
  claim (result.template is none) == not result.overhangs.is_empty()
  claim every cell: Cell {
    result.overhangs.has(cell) == is_overhang(painting.depths[cell.column], cell.row)
  }

  // What's offered is the building as it was painted, and never a mended one.
  claim if result.template is some(template) {
    result.sheet.shows(painting) and template.makes(result.sheet)
  }

  overhangs = painting.overhangs()
  standing = if overhangs.is_empty() { painting } else { painting.propped() }
  sheet = Sheet.of(standing) else panic("a painting with no overhangs always folds")
  template = Template.of(sheet)
  Plan {
    panels: panels_of(sheet),
    thin_strips: thin_strips(template, size).filter(thin => is_settled(thin, painting)),
    template: if overhangs.is_empty() { template } else { none },
    sheet,
    overhangs,
  }
}

// A strip that's in or beside a column with an overhang may change once that's mended.
fn is_settled(thin: ThinStrip, painting: Painting) -> Bool {
  for strip in thin.across.from - 1..=thin.across.to {
    if not folds_flat(column_under(painting, strip)) { return false }
  }

  true
}

pub fn Plan.thin_spots(self) -> Set<Spot> { spots_in(@thin_strips) }

pub fn Plan.thin_cells(self) -> List<Cell> {
  Set.of(@thin_spots().keys().map(spot => cell_behind(@sheet, spot))).keys()
}
