// What it takes to prove that every narrow neck is marked, as promises.stet says.
part of necks

// Whether the edge between these two squares is a whole neck, and ends at an opening.
internal spec fn is_pinched(sheet: Sheet, before: Spot, after: Spot) -> Bool {
  is_post = (before.strip, before.slot) == (after.strip, after.slot - 1)
    and is_pinched_at(sheet, :post, after.strip, after.slot)
  is_bar = (before.strip, before.slot) == (after.strip - 1, after.slot)
    and is_pinched_at(sheet, :bar, after.slot, after.strip)
  (is_post or is_bar) and (can_mark(sheet, before) or can_mark(sheet, after))
}

spec fn is_pinched_at(sheet: Sheet, course: Course, lane: Int, step: Int) -> Bool {
  0 < lane < course.lanes - 1
    and 0 < step < course.steps
    and are_uncut(sheet, course.spot_at(lane, step - 1), course.spot_at(lane, step))
    and (has_waste(sheet, course, lane - 1, step) or has_waste(sheet, course, lane + 1, step))
    and every (side, beyond) in [(lane, lane - 1), (lane + 1, lane + 1)] {
      not (joins_last_lane(sheet, course, side, step - 1)
        and joins_last_lane(sheet, course, side, step)
        and are_uncut(sheet, course.spot_at(beyond, step - 1), course.spot_at(beyond, step)))
    }
}

spec fn Slicing.has_necks_of(self, sheet: Sheet) -> Bool {
  every step in 0..@course.steps {
    every lane in 0..@course.lanes {
      if is_pinched_at(sheet, @course, lane, step) {
        @necks[step].has(Run { from: lane, to: lane + 1 })
      }
    }
  }
}

spec fn lists_pinches(
  pinches: [(Spot, Spot)],
  sheet: Sheet,
  size: CardSize,
  course: Course,
  step: Int,
) -> Bool {
  every lane in 0..course.lanes {
    if size.square_mm < 4 and is_pinched_at(sheet, course, lane, step) {
      pinches.has(sides_of(course, lane, step))
    }
  }
}

spec fn is_tally(found: [List<Spot>], known: Set<Spot>, straight: Set<Spot>, sheet: Sheet) -> Bool {
  (every paper in found { can_mark_all(paper, sheet) })
    and every spot: Spot { known.has(spot) == is_in(found, straight, spot) }
}

spec fn is_in(strips: [List<Spot>], straight: Set<Spot>, spot: Spot) -> Bool {
  straight.has(spot) or any paper in strips { paper.has(spot) }
}

internal proof fn corners_make_pinch(sheet: Sheet, template: Template, before: Spot, after: Spot) {
  require template.makes(sheet) and template.has_neck(before, after)
  claim is_pinched(sheet, before, after)

  Spot { strip, slot } = after
  corner_is_on_building(sheet, template, strip, slot)
  if before.strip == strip {
    corner_is_on_building(sheet, template, strip + 1, slot)
  } else {
    corner_is_on_building(sheet, template, strip, slot + 1)
  }
}
