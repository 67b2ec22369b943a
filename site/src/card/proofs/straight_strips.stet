// Lemmas about where strips can be, for the claims in plan.stet.
part of straight_strips

// So every warning has cells to mark on the grid.
pub proof fn strips_are_on_building(
  painting: Painting,
  sheet: Sheet,
  template: Template,
  thin: StraightStrip,
  spot: Spot,
) {
  require Sheet.of(painting) == sheet and template.makes(sheet)
  require thin.is_cut_by(template) and thin.takes_in(spot)
  claim is_on_building(sheet, spot)

  (from, to) = (thin.across.from, thin.across.to)
  if thin.course == :post {
    prove thin.hangs_free(template, spot.slot)
    side_is_on_building(painting, sheet, from, spot.slot)
    side_is_on_building(painting, sheet, to, spot.slot)
  } else {
    prove thin.hangs_free(template, spot.strip)
  }
}

proof fn side_is_on_building(painting: Painting, sheet: Sheet, side: Int, slot: Int) {
  require Sheet.of(painting) == sheet and 0 < side < sheet_width and 0 <= slot < sheet_length
  require sheet.is_waste(side - 1, slot)
    or sheet.is_waste(side, slot)
    or sheet.square(side - 1, slot) != sheet.square(side, slot)
  claim margin <= side <= margin + columns and slot < half_length + rows
}

pub proof fn corner_is_on_building(
  painting: Painting,
  sheet: Sheet,
  template: Template,
  strip: Int,
  slot: Int,
) {
  require Sheet.of(painting) == sheet
    and template.makes(sheet)
    and template.cuts_corner(strip, slot)
  claim margin <= strip <= margin + columns and slot <= half_length + rows

  if covers(template.cuts[strip], slot) { side_is_on_building(painting, sheet, strip, slot) }
  if covers(template.cuts[strip], slot - 1) {
    side_is_on_building(painting, sheet, strip, slot - 1)
  }
}

pub proof fn strips_are_inside(sheet: Sheet, template: Template, thin: StraightStrip) {
  require template.makes(sheet) and thin.is_cut_by(template)
  claim 0 < thin.strips().from and thin.strips().to < sheet_width

  prove thin.hangs_free(template, thin.along.from) and thin.hangs_free(template, thin.along.to - 1)
}

pub proof fn strips_have_paper(sheet: Sheet, template: Template, thin: StraightStrip) {
  require template.makes(sheet) and thin.is_cut_by(template)
  claim any spot: Spot {
    thin.takes_in(spot) and not sheet.is_waste(spot.strip, spot.slot)
  }

  step = thin.along.from
  prove thin.hangs_free(template, step)
}

pub proof fn unpierced_without_openings(sheet: Sheet, template: Template) {
  require template.makes(sheet)
    and every strip in 0..sheet_width { not sheet.openings[strip].has(true) }
  claim is_unpierced(template)

  prove every thin: StraightStrip {
    thin.is_cut_by(template) == (thin.course == :post and is_between_cuts(thin, template))
  } by {
    strips_without_openings(sheet, template, thin)
  }
}

proof fn strips_without_openings(sheet: Sheet, template: Template, thin: StraightStrip) {
  require template.makes(sheet)
    and every strip in 0..sheet_width { not sheet.openings[strip].has(true) }
  claim thin.is_cut_by(template) == (thin.course == :post and is_between_cuts(thin, template))

  prove every strip in 0..sheet_width {
    every slot in 0..sheet_length {
      not covers(template.waste[strip], slot) and not covers(template.cross_cuts[slot], strip)
    }
  }

  if thin.across.from == 0 or thin.across.to == thin.course.lanes { return }

  if thin.course == :bar { prove not thin.hangs_free(template, thin.along.from) }
}
