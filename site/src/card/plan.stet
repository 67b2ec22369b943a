// All that the page says about a painting.
import ./column { folds_flat, is_overhang, steps_back }
import ./held {
  held_is_attached, held_unless_on_building, is_held, unheld_paper, whole_strip_is_held,
}
import ./marks { cell_behind, cells_to_mark, is_marked_for, is_on_building }
import ./measures { CardSize, columns, margin, sheet_length, sheet_width }
import ./necks { CrookedStrip, corners_make_pinch, count_apart, crooked_strips }
import ./painting { Cell, Painting }
import ./panels { Panel, are_panels_of, panels_of }
import ./runs { Run, covers }
import ./sheet { Sheet, Spot, column_under, openings_under }
import ./template { Template }
import ./straight_strips {
  StraightStrip, count_narrowest, is_unpierced, paper_in, strips_are_inside, strips_are_on_building,
  strips_have_paper, straight_strips, unpierced_without_openings,
}

pub type Plan {
  // If there are overhangs, they're propped up here, so that there's always a card to look at.
  pub readonly sheet: Sheet,
  pub readonly panels: List<Panel>,
  pub readonly overhangs: List<Cell>,
  pub readonly unheld: List<Spot>,
  pub readonly thin_strips: List<StraightStrip>,
  pub readonly crooked_strips: List<CrookedStrip>,
  pub readonly template: Template?,
}
  claim are_panels_of(@panels, @sheet)
  claim every spot: Spot {
    @unheld.has(spot) == (not @sheet.is_waste(spot.strip, spot.slot) and not is_held(@sheet, spot))
  }
  // Every warning has cells to mark on the grid.
  claim every spot in @unheld { is_on_building(@sheet, spot) }
  claim every thin in @thin_strips {
    every spot: Spot { not thin.takes_in(spot) or is_on_building(@sheet, spot) }
  }
  claim every thin in @thin_strips {
    any spot: Spot {
      thin.takes_in(spot) and not @sheet.is_waste(spot.strip, spot.slot)
    }
  }
  claim every crooked in @crooked_strips { crooked.is_paper_of(@sheet) }

pub fn Plan.of(painting: Painting, size: CardSize) -> Plan {
  // A template is offered just when every column folds flat and all the paper is held, and the
  // cells at fault are marked otherwise.
  claim (result.template is not none) == (painting.folds_flat() and result.unheld.is_empty())
  claim result.overhangs.is_empty() == painting.folds_flat()
  claim every cell: Cell {
    result.overhangs.has(cell) == is_overhang(painting.depths[cell.column], cell.row)
  }

  // What's offered is the building as it was painted, and never a mended one.
  claim if result.template is some(template) {
    result.sheet.shows(painting) and result.sheet.opens(painting) and template.makes(result.sheet)
  }

  claim result.template is none or every panel in result.panels {
    every spot in panel.spots { is_held(result.sheet, spot) }
  }

  // One that can't be offered is previewed with its overhangs propped up.
  claim Sheet.of(painting.propped()) == result.sheet

  // A card that's offered lists each straight strip that's too thin, and no other.
  claim if result.template is some(template) {
    every thin: StraightStrip {
      result.thin_strips.has(thin) == (thin.is_cut_by(template) and thin.may_tear(size))
    }
  }

  // Until then, just those that are in or beside a column with an overhang are left out.
  claim every thin: StraightStrip {
    is_thin = thin.is_cut_by(Template.of(result.sheet)) and thin.may_tear(size)
    result.thin_strips.has(thin) == (is_thin and not is_near_overhang(thin, painting))
  }

  claim result.thin_strips.all_distinct(thin => thin)

  // Only an overhang holds back a crooked strip too.
  claim if result.template is some(template) {
    result.crooked_strips
      == crooked_strips(result.sheet, size, paper_in(straight_strips(template, size), result.sheet))
  }

  // The other claims say nothing of a call that panics.
  claim never panics

  overhangs = painting.overhangs()
  standing = if overhangs.is_empty() { painting } else { painting.propped() }
  sheet = Sheet.of(standing) else panic("a painting with no overhangs always folds")
  template = Template.of(sheet)
  panels = panels_of(sheet)
  unheld = unheld_paper(sheet, panels)
  prove every spot in unheld { is_on_building(sheet, spot) } by {
    held_unless_on_building(sheet, spot)
  }

  prove every thin: StraightStrip {
    every spot: Spot {
      if thin.is_cut_by(template) and thin.takes_in(spot) { is_on_building(sheet, spot) }
    }
  } by {
    strips_are_on_building(standing, sheet, template, thin, spot)
  }

  prove every thin: StraightStrip {
    not thin.is_cut_by(template) or any spot: Spot {
      thin.takes_in(spot) and not sheet.is_waste(spot.strip, spot.slot)
    }
  } by {
    strips_have_paper(sheet, template, thin)
  }

  straight = straight_strips(template, size)
  crooked = crooked_strips(sheet, size, paper_in(straight, sheet))
  Plan {
    panels,
    thin_strips: straight.filter(thin => is_settled(thin, painting)),
    crooked_strips: crooked.filter(strip => strip.spots.all(spot => is_calm(spot, painting))),
    template: if overhangs.is_empty() and unheld.is_empty() { template } else { none },
    sheet,
    overhangs,
    unheld,
  }
}

// It leaves out the rest of the plan, since it's asked at every move of a stroke.
pub fn can_cut_under(painting: Painting) -> Bool {
  claim every size: CardSize {
    result == (Plan.of(painting.cut_under(), size).template is not none)
  }

  claim never panics

  sheet = Sheet.of(painting.cut_under()) else panic("a painting that's propped up always folds")
  unheld_paper(sheet, panels_of(sheet)).is_empty()
}

spec fn is_near_overhang(thin: StraightStrip, painting: Painting) -> Bool {
  any column in 0..columns {
    thin.strips().from - 1 <= margin + column <= thin.strips().to
      and not steps_back(painting.depths[column])
  }
}

// A strip that's in or beside a column with an overhang may change once that's mended.
fn is_settled(thin: StraightStrip, painting: Painting) -> Bool {
  claim result == not is_near_overhang(thin, painting)

  for strip in thin.strips().from - 1..=thin.strips().to {
    if not folds_flat(column_under(painting, strip)) { return false }
  }

  true
}

// The same, for one square of a crooked strip.
fn is_calm(spot: Spot, painting: Painting) -> Bool {
  [-1, 0, 1].all(side => folds_flat(column_under(painting, spot.strip + side)))
}

// A painting with no openings is refused only for an overhang. It has no waste and no cut across
// the sheet, so its strips are just those that run between two cuts for as long as both do.
pub proof fn nothing_new_without_openings(painting: Painting, size: CardSize) {
  require every column in 0..columns { not painting.inks[column].has(:opening) }
  claim (Plan.of(painting, size).template is not none) == painting.folds_flat()
  claim Plan.of(painting, size).unheld.is_empty()
  claim Plan.of(painting, size).crooked_strips.is_empty()
  claim is_unpierced(Template.of(Plan.of(painting, size).sheet))

  plan = Plan.of(painting, size)
  prove every strip in 0..sheet_width { not plan.sheet.openings[strip].has(true) }
  prove every spot: Spot { is_held(plan.sheet, spot) } by { whole_strip_is_held(plan.sheet, spot) }
  prove plan.unheld.is_empty() or plan.unheld.has(plan.unheld[0])
  unpierced_without_openings(plan.sheet, Template.of(plan.sheet))
}

// Only the openings fall out. Whatever piece comes away once the template's cuts are made, it has
// either all of the card's paper, or none.
pub proof fn stays_attached(
  painting: Painting,
  size: CardSize,
  template: Template,
  piece: List<Spot>,
  spot: Spot,
) {
  require Plan.of(painting, size).template == template and template.cuts_round(piece)
  require not covers(template.waste[spot.strip], spot.slot)
  claim piece.has(spot) == piece.has(Spot { strip: 0, slot: 0 })

  held_is_attached(Plan.of(painting, size).sheet, template, piece, spot)
}

// Nobody cuts out paper that may tear without seeing it marked. This asks only that both of its
// sides are free and that it's not cut through, so no way of dividing the sheet into strips can
// hide it.
pub proof fn thin_paper_is_marked(
  painting: Painting,
  size: CardSize,
  template: Template,
  paper: StraightStrip,
  spot: Spot,
) {
  require Plan.of(painting, size).template == template
  require paper.may_tear(size) and 0 < paper.across.from and paper.across.to < paper.course.lanes
  require paper.takes_in(spot) and not covers(template.waste[spot.strip], spot.slot)
  require every step in paper.along.from..paper.along.to {
    paper.hangs_free(template, step) and (step == paper.along.from or paper.goes_on(template, step))
  }

  claim Plan.of(painting, size).thin_spots().has(spot)
  decreases paper.course.steps - (paper.along.to - paper.along.from)

  // Lengthen it until it ends each way.
  Run { from, to } = paper.along
  if from > 0 and paper.hangs_free(template, from - 1) and paper.goes_on(template, from) {
    longer = StraightStrip { ..paper, along: Run { from: from - 1, to } }
    thin_paper_is_marked(painting, size, template, longer, spot)
  } else if to < paper.course.steps
      and paper.hangs_free(template, to)
      and paper.goes_on(template, to) {
    longer = StraightStrip { ..paper, along: Run { from, to: to + 1 } }
    thin_paper_is_marked(painting, size, template, longer, spot)
  }
}

// The plainest case of that, which doesn't rest on what a strip is: solid paper between two cuts.
pub proof fn paper_between_cuts_is_marked(
  painting: Painting,
  size: CardSize,
  template: Template,
  paper: StraightStrip,
  spot: Spot,
) {
  require Plan.of(painting, size).template == template
  require paper.may_tear(size) and paper.takes_in(spot) and paper.across.to < paper.course.lanes
  require every step in paper.along.from..paper.along.to {
    paper.is_cut_along(template, paper.across.from, step)
      and paper.is_cut_along(template, paper.across.to, step)
  }

  require every strip in paper.strips().from..paper.strips().to {
    every slot in paper.slots().from..paper.slots().to {
      is_slit =
        paper.course == :bar and strip > paper.along.from and covers(template.cuts[strip], slot)
      not covers(template.waste[strip], slot) and not is_slit
    }
  }

  claim Plan.of(painting, size).thin_spots().has(spot)

  prove every step in paper.along.from..paper.along.to {
    paper.has_paper(template, paper.across.from, step)
  }

  thin_paper_is_marked(painting, size, template, paper, spot)
}

// Whatever shape the paper is, it's marked where an opening comes within 4 mm of another cut.
pub proof fn narrow_neck_is_marked(
  painting: Painting,
  size: CardSize,
  template: Template,
  before: Spot,
  after: Spot,
) {
  require Plan.of(painting, size).template == template
  require size.square_mm < 4 and template.has_neck(before, after)

  spec marked = Plan.of(painting, size).thin_spots()
  claim marked.has(before) or marked.has(after)

  corners_make_pinch(painting, Plan.of(painting, size).sheet, template, before, after)
}

// Nobody is sent to widen a strip that mending the overhangs would have cured. However they're
// mended, a warning stands as long as the columns that already fold are left alone.
pub proof fn warnings_outlast_mending(
  painting: Painting,
  mended: Painting,
  size: CardSize,
  thin: StraightStrip,
) {
  require every column in 0..columns {
    not steps_back(painting.depths[column])
      or (mended.depths[column] == painting.depths[column]
        and openings_under(mended, margin + column) == openings_under(painting, margin + column))
  }

  claim if Plan.of(painting, size).thin_strips.has(thin) {
    Plan.of(mended, size).thin_strips.has(thin)
  }

  (before, after) = (Plan.of(painting, size), Plan.of(mended, size))
  if not before.thin_strips.has(thin) { return }
  strips_are_inside(before.sheet, Template.of(before.sheet), thin)
  prove every strip in thin.strips().from - 1..=thin.strips().to {
    column_under(painting.propped(), strip) == column_under(mended.propped(), strip)
  }

  prove every strip in thin.strips().from - 1..=thin.strips().to {
    before.sheet.strips[strip] == after.sheet.strips[strip]
      and before.sheet.openings[strip] == after.sheet.openings[strip]
  }

  cut_alike(thin, before.sheet, after.sheet, Template.of(before.sheet), Template.of(after.sheet))
  prove not is_near_overhang(thin, mended)
}

// Whether a strip is cut free depends only on its own columns and the two beside it.
proof fn cut_alike(
  thin: StraightStrip,
  sheet: Sheet,
  other: Sheet,
  template: Template,
  others: Template,
) {
  require template.makes(sheet) and others.makes(other) and thin.is_cut_by(template)
  require 0 < thin.strips().from and thin.strips().to < sheet_width
  require every strip in thin.strips().from - 1..=thin.strips().to {
    sheet.strips[strip] == other.strips[strip] and sheet.openings[strip] == other.openings[strip]
  }

  claim thin.is_cut_by(others)

  prove every side in thin.strips().from..=thin.strips().to {
    every slot in 0..sheet_length {
      covers(template.cuts[side], slot) == covers(others.cuts[side], slot)
    }
  }

  prove every strip in thin.strips().from - 1..=thin.strips().to {
    every slot in 0..sheet_length {
      covers(template.waste[strip], slot) == covers(others.waste[strip], slot)
        and covers(template.cross_cuts[slot], strip) == covers(others.cross_cuts[slot], strip)
    }
  }

  prove every step in max(thin.along.from - 1, 0)..min(thin.along.to + 1, thin.course.steps) {
    thin.hangs_free(template, step) == thin.hangs_free(others, step)
  }

  prove every step in thin.along.from..min(thin.along.to + 1, thin.course.steps) {
    thin.goes_on(template, step) == thin.goes_on(others, step)
  }
}

pub fn Plan.thin_count(self) -> Int {
  count_narrowest(@thin_strips) + count_apart(@crooked_strips, paper_in(@thin_strips, @sheet))
}

pub fn Plan.thin_spots(self) -> Set<Spot> {
  claim every spot: Spot {
    is_straight = not @sheet.is_waste(spot.strip, spot.slot)
      and any thin in @thin_strips { thin.takes_in(spot) }
    result.has(spot) == (is_straight or any crooked in @crooked_strips { crooked.spots.has(spot) })
  }

  claim never panics

  var spots = paper_in(@thin_strips, @sheet)
  for crooked in @crooked_strips { spots.extend(crooked.spots) }
  spots
}

pub fn Plan.thin_cells(self) -> List<Cell> {
  claim every cell: Cell {
    result.has(cell)
      == ((any thin in @thin_strips { is_marked_for(paper_of(thin, @sheet), @sheet, cell) })
        or any crooked in @crooked_strips { is_marked_for(crooked.spots, @sheet, cell) })
  }

  claim every thin in @thin_strips {
    any cell: Cell { is_marked_for(paper_of(thin, @sheet), @sheet, cell) }
  }

  claim every crooked in @crooked_strips {
    any cell: Cell { is_marked_for(crooked.spots, @sheet, cell) }
  }

  claim never panics

  var cells = Set<Cell>()
  for at, thin in @thin_strips {
    invariant every cell: Cell {
      cells.has(cell) == any earlier in @thin_strips[..at] {
        is_marked_for(paper_of(earlier, @sheet), @sheet, cell)
      }
    }

    cells.extend(cells_to_mark(paper_of(thin, @sheet), @sheet))
  }

  spec straight = cells
  for at, crooked in @crooked_strips {
    invariant every cell: Cell {
      cells.has(cell)
        == (straight.has(cell)
          or any earlier in @crooked_strips[..at] { is_marked_for(earlier.spots, @sheet, cell) })
    }

    cells.extend(cells_to_mark(crooked.spots, @sheet))
  }

  cells.keys()
}

fn paper_of(thin: StraightStrip, sheet: Sheet) -> List<Spot> {
  claim every spot: Spot {
    result.has(spot) == (thin.takes_in(spot) and not sheet.is_waste(spot.strip, spot.slot))
  }

  paper_in([thin], sheet).keys()
}

// Nothing is marked until the overhangs are mended, since that may change what's held.
pub fn Plan.unheld_spots(self) -> List<Spot> {
  if @overhangs.is_empty() { @unheld } else { [] }
}

pub fn Plan.unheld_cells(self) -> List<Cell> {
  claim every cell: Cell {
    result.has(cell)
      == (@overhangs.is_empty() and any spot in @unheld { cell_behind(@sheet, spot) == cell })
  }

  claim result.all_distinct(cell => cell)
  claim never panics

  Set.of(@unheld_spots().map(spot => cell_behind(@sheet, spot))).keys()
}
