// The promises to the user that don't fit in one function's claims. They're about the whole sheet,
// and fitted_promises.stet has those for a trimmed one. The steps on the way are in proofs/.
import ./bounds { whole_sheet }
import ./column { steps_back }
import ./held { held_is_attached, is_held, whole_strip_is_held }
import ./measures { CardSize, columns, margin, sheet_width }
import ./necks { corners_make_pinch }
import ./painting { Painting }
import ./plan { Plan, is_near_overhang }
import ./runs { Run, covers }
import ./sheet { Spot, column_under, openings_under }
import ./straight_strips {
  StraightStrip, cut_alike, is_unpierced, strips_are_inside, unpierced_without_openings,
}
import ./strength { is_too_thin }
import ./template { Template }
import ./thin_strips { has_straight }

// No mend touches a painting that already folds.
pub proof fn mends_only_overhangs(painting: Painting) {
  require painting.folds_flat()
  claim painting.propped() == painting and painting.trimmed() == painting
  claim painting.cut_under() == painting
}

// A painting with no openings is refused only for an overhang. It has no waste and no cut across
// the sheet, so its strips are just those that run between two cuts for as long as both do.
pub proof fn only_overhangs_and_posts_without_openings(painting: Painting, size: CardSize) {
  require every column in 0..columns { not painting.inks[column].has(:opening) }
  claim (Plan.of(painting, size).template is not none) == painting.folds_flat()
  claim Plan.of(painting, size).unheld.is_empty()
  claim every thin in Plan.of(painting, size).thin_strips { thin.shape != :crooked }
  claim is_unpierced(Template.of(Plan.of(painting, size).sheet))

  plan = Plan.of(painting, size)
  prove every strip in 0..sheet_width { not plan.sheet.openings[strip].has(true) }
  prove every spot: Spot { is_held(plan.sheet, spot, whole_sheet) } by {
    whole_strip_is_held(plan.sheet, spot)
  }

  prove plan.unheld.is_empty() or plan.unheld.has(plan.unheld[0])
  unpierced_without_openings(plan.sheet, Template.of(plan.sheet))
}

// Only the openings fall out. Whatever piece comes away once the template's cuts are made, it has
// either all of the card's paper, or none.
pub proof fn stays_attached(
  painting: Painting,
  size: CardSize,
  template: Template,
  piece: List<Spot>,
  spot: Spot,
) {
  require Plan.of(painting, size).template == template and template.cuts_round(piece, whole_sheet)
  require not covers(template.waste[spot.strip], spot.slot)
  claim piece.has(spot) == piece.has(Spot { strip: 0, slot: 0 })

  held_is_attached(Plan.of(painting, size).sheet, template, piece, spot, whole_sheet)
}

// Nobody cuts out paper that may tear without seeing it marked. This asks only that both of its
// sides are free and that it's not cut through, so no way of dividing the sheet into strips can
// hide it.
pub proof fn thin_paper_is_marked(
  painting: Painting,
  size: CardSize,
  template: Template,
  paper: StraightStrip,
  spot: Spot,
) {
  require Plan.of(painting, size).template == template
  require paper.may_tear(size) and 0 < paper.across.from and paper.across.to < paper.course.lanes
  require paper.takes_in(spot) and not covers(template.waste[spot.strip], spot.slot)
  require every step in paper.along.from..paper.along.to {
    paper.hangs_free(template, step) and (step == paper.along.from or paper.goes_on(template, step))
  }

  claim Plan.of(painting, size).thin_spots().has(spot)
  decreases paper.course.steps - (paper.along.to - paper.along.from)

  // Lengthen it until it ends each way.
  Run { from, to } = paper.along
  if from > 0 and paper.hangs_free(template, from - 1) and paper.goes_on(template, from) {
    longer = StraightStrip { ..paper, along: Run { from: from - 1, to } }
    thin_paper_is_marked(painting, size, template, longer, spot)
  } else if to < paper.course.steps
      and paper.hangs_free(template, to)
      and paper.goes_on(template, to) {
    longer = StraightStrip { ..paper, along: Run { from, to: to + 1 } }
    thin_paper_is_marked(painting, size, template, longer, spot)
  }
}

// The plainest case of that, which doesn't rest on what a strip is: solid paper between two cuts.
pub proof fn paper_between_cuts_is_marked(
  painting: Painting,
  size: CardSize,
  template: Template,
  paper: StraightStrip,
  spot: Spot,
) {
  require Plan.of(painting, size).template == template
  require paper.may_tear(size) and paper.takes_in(spot) and paper.across.to < paper.course.lanes
  require every step in paper.along.from..paper.along.to {
    paper.is_cut_along(template, paper.across.from, step)
      and paper.is_cut_along(template, paper.across.to, step)
  }

  require every strip in paper.strips().from..paper.strips().to {
    every slot in paper.slots().from..paper.slots().to {
      is_slit =
        paper.course == :bar and strip > paper.along.from and covers(template.cuts[strip], slot)
      not covers(template.waste[strip], slot) and not is_slit
    }
  }

  claim Plan.of(painting, size).thin_spots().has(spot)

  prove every step in paper.along.from..paper.along.to {
    paper.has_paper(template, paper.across.from, step)
  }

  thin_paper_is_marked(painting, size, template, paper, spot)
}

// Whatever shape the paper is, it's marked where an opening comes within 4 mm of another cut.
pub proof fn narrow_neck_is_marked(
  painting: Painting,
  size: CardSize,
  template: Template,
  before: Spot,
  after: Spot,
) {
  require Plan.of(painting, size).template == template
  require size.square_mm < 4 and template.has_neck(before, after)

  spec marked = Plan.of(painting, size).thin_spots()
  claim marked.has(before) or marked.has(after)

  corners_make_pinch(Plan.of(painting, size).sheet, template, before, after)
}

// Nobody is sent to widen a strip that mending the overhangs would have cured. However they're
// mended, a warning stands as long as the columns that already fold are left alone.
pub proof fn warnings_outlast_mending(
  painting: Painting,
  mended: Painting,
  size: CardSize,
  thin: StraightStrip,
) {
  require every column in 0..columns {
    not steps_back(painting.depths[column])
      or (mended.depths[column] == painting.depths[column]
        and openings_under(mended, margin + column) == openings_under(painting, margin + column))
  }

  claim if has_straight(Plan.of(painting, size).thin_strips, thin) {
    has_straight(Plan.of(mended, size).thin_strips, thin)
  }

  (before, after) = (Plan.of(painting, size), Plan.of(mended, size))
  if not has_straight(before.thin_strips, thin) { return }
  strips_are_inside(before.sheet, Template.of(before.sheet), thin)
  prove every strip in thin.strips().from - 1..=thin.strips().to {
    column_under(painting.propped(), strip) == column_under(mended.propped(), strip)
  }

  prove every strip in thin.strips().from - 1..=thin.strips().to {
    before.sheet.strips[strip] == after.sheet.strips[strip]
      and before.sheet.openings[strip] == after.sheet.openings[strip]
  }

  cut_alike(thin, before.sheet, after.sheet, Template.of(before.sheet), Template.of(after.sheet))
  prove not is_near_overhang(thin.strips(), mended)
}

// The page suggests a larger card as a cure, so that must never make a strip worse.
pub proof fn larger_is_safer(width: Int, length: Int, smaller: CardSize, larger: CardSize) {
  require 0 < width <= sheet_width and smaller.square_mm <= larger.square_mm
  claim if is_too_thin(width, length, larger) { is_too_thin(width, length, smaller) }
}
