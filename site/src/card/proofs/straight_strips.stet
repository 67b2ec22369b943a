// Lemmas about where strips can be, for the claims in thin_strips.stet and promises.stet.
part of straight_strips

// Whether it has some paper, and is all on the building, so that its warning has cells to mark.
internal spec fn StraightStrip.can_be_marked(self, sheet: Sheet) -> Bool {
  (every spot: Spot { not @takes_in(spot) or is_on_building(sheet, spot) }) and any spot: Spot {
    @takes_in(spot) and not sheet.is_waste(spot.strip, spot.slot)
  }
}

internal proof fn strips_can_be_marked(sheet: Sheet, template: Template, thin: StraightStrip) {
  require template.makes(sheet) and thin.is_cut_by(template)
  claim thin.can_be_marked(sheet)

  prove every spot: Spot { not thin.takes_in(spot) or is_on_building(sheet, spot) } by {
    if thin.takes_in(spot) { strips_are_on_building(sheet, template, thin, spot) }
  }

  prove thin.hangs_free(template, thin.along.from)
}

proof fn strips_are_on_building(sheet: Sheet, template: Template, thin: StraightStrip, spot: Spot) {
  require template.makes(sheet)
  require thin.is_cut_by(template) and thin.takes_in(spot)
  claim is_on_building(sheet, spot)

  (from, to) = (thin.across.from, thin.across.to)
  if thin.course == :post {
    prove thin.hangs_free(template, spot.slot)
    side_is_on_building(sheet, from, spot.slot)
    side_is_on_building(sheet, to, spot.slot)
  } else {
    prove thin.hangs_free(template, spot.strip)
  }
}

proof fn side_is_on_building(sheet: Sheet, side: Int, slot: Int) {
  require 0 < side < sheet_width and 0 <= slot < sheet_length
  require sheet.is_waste(side - 1, slot)
    or sheet.is_waste(side, slot)
    or sheet.square(side - 1, slot) != sheet.square(side, slot)
  claim margin <= side <= margin + columns and slot < half_length + rows
}

internal proof fn corner_is_on_building(sheet: Sheet, template: Template, strip: Int, slot: Int) {
  require template.makes(sheet) and template.cuts_corner(strip, slot)
  claim margin <= strip <= margin + columns and slot <= half_length + rows

  if covers(template.cuts[strip], slot) { side_is_on_building(sheet, strip, slot) }
  if covers(template.cuts[strip], slot - 1) { side_is_on_building(sheet, strip, slot - 1) }
}

internal proof fn strips_are_inside(sheet: Sheet, template: Template, thin: StraightStrip) {
  require template.makes(sheet) and thin.is_cut_by(template)
  claim 0 < thin.strips().from and thin.strips().to < sheet_width

  prove thin.hangs_free(template, thin.along.from) and thin.hangs_free(template, thin.along.to - 1)
}

internal proof fn unpierced_without_openings(sheet: Sheet, template: Template) {
  require template.makes(sheet)
    and every strip in 0..sheet_width { not sheet.openings[strip].has(true) }
  claim is_unpierced(template)

  prove every thin: StraightStrip {
    thin.is_cut_by(template) == (thin.course == :post and is_between_cuts(thin, template))
  } by {
    strips_without_openings(sheet, template, thin)
  }
}

proof fn strips_without_openings(sheet: Sheet, template: Template, thin: StraightStrip) {
  require template.makes(sheet)
    and every strip in 0..sheet_width { not sheet.openings[strip].has(true) }
  claim thin.is_cut_by(template) == (thin.course == :post and is_between_cuts(thin, template))

  prove every strip in 0..sheet_width {
    every slot in 0..sheet_length {
      not covers(template.waste[strip], slot) and not covers(template.cross_cuts[slot], strip)
    }
  }

  if thin.across.from == 0 or thin.across.to == thin.course.lanes { return }

  // A bar's sides would have to be cuts across the sheet, and there are none.
  if thin.course == :bar { prove not thin.hangs_free(template, thin.along.from) }
}

// Whether a strip is cut free depends only on its own columns and the two beside it.
internal proof fn cut_alike(
  thin: StraightStrip,
  sheet: Sheet,
  other: Sheet,
  template: Template,
  others: Template,
) {
  require template.makes(sheet) and others.makes(other) and thin.is_cut_by(template)
  require 0 < thin.strips().from and thin.strips().to < sheet_width
  require every strip in thin.strips().from - 1..=thin.strips().to {
    sheet.strips[strip] == other.strips[strip] and sheet.openings[strip] == other.openings[strip]
  }

  claim thin.is_cut_by(others)

  prove every side in thin.strips().from..=thin.strips().to {
    every slot in 0..sheet_length {
      covers(template.cuts[side], slot) == covers(others.cuts[side], slot)
    }
  }

  prove every strip in thin.strips().from - 1..=thin.strips().to {
    every slot in 0..sheet_length {
      covers(template.waste[strip], slot) == covers(others.waste[strip], slot)
        and covers(template.cross_cuts[slot], strip) == covers(others.cross_cuts[slot], strip)
    }
  }

  prove every step in max(thin.along.from - 1, 0)..min(thin.along.to + 1, thin.course.steps) {
    thin.hangs_free(template, step) == thin.hangs_free(others, step)
  }

  prove every step in thin.along.from..min(thin.along.to + 1, thin.course.steps) {
    thin.goes_on(template, step) == thin.goes_on(others, step)
  }
}
