// Finds straight paper that's cut free on both sides, and is too thin to survive being folded.
import ./course { Course }
import ./marks { is_on_building }
import ./measures { CardSize, columns, half_length, margin, rows, sheet_length, sheet_width }
import ./runs { Run, covers, linked_runs_of }
import ./sheet { Sheet, Spot }
import ./strength { is_too_thin, sturdy_from_mm }
import ./template { Template }

part proofs/straight_strips

pub data StraightStrip { course: Course, across: Run, along: Run }
  where 0 <= across.from < across.to <= course.lanes and 0 <= along.from < along.to <= course.steps

pub fn StraightStrip.strips(self) -> Run {
  if @course == :post { @across } else { @along }
}

pub fn StraightStrip.slots(self) -> Run {
  if @course == :post { @along } else { @across }
}

// Whether it's a whole strip, from where its paper is first cut free to where it's held again or
// is cut right across.
pub spec fn StraightStrip.is_cut_by(self, template: Template) -> Bool {
  (from, to) = (@along.from, @along.to)
  0 < @across.from < @across.to < @course.lanes
    and (every step in from..to {
      @hangs_free(template, step) and (step == from or @goes_on(template, step))
    })
    and (from == 0 or not (@hangs_free(template, from - 1) and @goes_on(template, from)))
    and (to == @course.steps or not (@hangs_free(template, to) and @goes_on(template, to)))
}

// Whether there's paper here, with a cut or an opening on each side. A slit between them holds
// nothing up, so it doesn't end a strip, and one strip can have narrower ones in it.
pub spec fn StraightStrip.hangs_free(self, template: Template, step: Int) -> Bool {
  (@is_cut_along(template, @across.from, step) or not @has_paper(template, @across.from, step))
    and (@is_cut_along(template, @across.to, step)
      or not @has_paper(template, @across.to - 1, step))
    and any lane in @across.from..@across.to { @has_paper(template, lane, step) }
}

// Whether any of its paper comes uncut from the step before.
pub spec fn StraightStrip.goes_on(self, template: Template, step: Int) -> Bool {
  any lane in @across.from..@across.to {
    ends = if @course == :post { template.cross_cuts[step] } else { template.cuts[step] }
    @has_paper(template, lane, step) and not covers(ends, lane)
  }
}

pub spec fn StraightStrip.is_cut_along(self, template: Template, side: Int, step: Int) -> Bool {
  covers(if @course == :post { template.cuts[side] } else { template.cross_cuts[side] }, step)
}

pub spec fn StraightStrip.has_paper(self, template: Template, lane: Int, step: Int) -> Bool {
  if @course == :post {
    not covers(template.waste[lane], step)
  } else {
    not covers(template.waste[step], lane)
  }
}

// Whether nothing is cut out or across, so that every strip is a post between two cuts.
pub spec fn is_unpierced(template: Template) -> Bool {
  is_whole = every spot: Spot {
    not covers(template.waste[spot.strip], spot.slot)
      and not covers(template.cross_cuts[spot.slot], spot.strip)
  }

  is_whole and every thin: StraightStrip {
    thin.is_cut_by(template) == (thin.course == :post and is_between_cuts(thin, template))
  }
}

spec fn is_between_cuts(thin: StraightStrip, template: Template) -> Bool {
  (left, right, from, to) = (thin.across.from, thin.across.to, thin.along.from, thin.along.to)
  0 < left < right < sheet_width and 0 < from < to < sheet_length and every slot in from - 1..=to {
    (covers(template.cuts[left], slot) and covers(template.cuts[right], slot))
      == (from <= slot < to)
  }
}

// The rule in README.md's own figures, so that a slip in the code's can't go unnoticed.
pub spec fn StraightStrip.may_tear(self, size: CardSize) -> Bool {
  width_mm = (@across.to - @across.from) * size.square_mm
  length_mm = (@along.to - @along.from) * size.square_mm
  width_mm < 4 or (width_mm < 9 and length_mm > 6 * width_mm)
}

pub fn straight_strips(template: Template, size: CardSize) -> List<StraightStrip> {
  // Every strip that's too thin is listed, once, and nothing else is.
  claim every thin: StraightStrip {
    result.has(thin) == (thin.is_cut_by(template) and thin.may_tear(size))
  }

  claim result.all_distinct(thin => thin)

  thin_on(template, :post, size) + thin_on(template, :bar, size)
}

fn thin_on(template: Template, course: Course, size: CardSize) -> List<StraightStrip> {
  claim every thin: StraightStrip {
    result.has(thin) == (thin.course == course and thin.is_cut_by(template) and thin.may_tear(size))
  }

  claim result.all_distinct(thin => thin)

  var found = List<StraightStrip>()
  for left in 1..course.lanes {
    for right in left + 1..min(left + sturdy_from_mm.ceil_div(size.square_mm), course.lanes) {
      invariant every thin: StraightStrip {
        is_done = thin.course == course and (thin.across.from, thin.across.to) < (left, right)
        found.has(thin) == (is_done and thin.is_cut_by(template) and thin.may_tear(size))
      }

      found.append(thin_along(template, course, Run { from: left, to: right }, size))
    }
  }

  found
}

// The thin strips that have just these two sides.
fn thin_along(
  template: Template,
  course: Course,
  across: Run,
  size: CardSize,
) -> List<StraightStrip> {
  require 0 < across.from < across.to < course.lanes
  claim every thin: StraightStrip {
    result.has(thin)
      == (thin.course == course
        and thin.across == across
        and thin.is_cut_by(template)
        and thin.may_tear(size))
  }

  claim result.all_distinct(thin => thin)

  free = List.filled_by(course.steps, step => is_free(template, course, across, step))
  links =
    List.filled_by(course.steps, step => free[step] and is_linked(template, course, across, step))
  runs = linked_runs_of(free, links)
  var found = List<StraightStrip>()
  for at, along in runs {
    invariant every thin: StraightStrip {
      found.has(thin)
        == (thin.course == course
          and thin.across == across
          and runs[..at].has(thin.along)
          and thin.may_tear(size))
    }

    if is_too_thin(across.size(), along.size(), size) {
      found.push(StraightStrip { course, across, along })
    }
  }

  found
}

fn is_free(template: Template, course: Course, across: Run, step: Int) -> Bool {
  sides = course.sides(template)
  if not covers(sides[across.from], step) and not is_waste(template, course, across.from, step) {
    return false
  }

  if not covers(sides[across.to], step) and not is_waste(template, course, across.to - 1, step) {
    return false
  }

  for lane in across.from..across.to {
    if not is_waste(template, course, lane, step) { return true }
  }

  false
}

fn is_linked(template: Template, course: Course, across: Run, step: Int) -> Bool {
  ends = course.ends(template)
  for lane in across.from..across.to {
    if not is_waste(template, course, lane, step) and not covers(ends[step], lane) { return true }
  }

  false
}

fn is_waste(template: Template, course: Course, lane: Int, step: Int) -> Bool {
  Spot { strip, slot } = course.spot_at(lane, step)
  covers(template.waste[strip], slot)
}

// Whether this is counted in the other's place. Two posts that stand side by side are two strips to
// widen, and not three with the pair. A square that's cut all round is both a post and a bar, and
// it's counted as the post.
pub fn StraightStrip.stands_for(self, other: StraightStrip) -> Bool {
  if @strips() == other.strips()
      and @slots() == other.slots()
      and @across.size() == other.across.size() {
    return @course == :post and other.course == :bar
  }

  @across.size() < other.across.size()
    and @strips().overlaps(other.strips())
    and @slots().overlaps(other.slots())
}

pub spec fn StraightStrip.takes_in(self, spot: Spot) -> Bool {
  (lane, step) = if @course == :post { (spot.strip, spot.slot) } else { (spot.slot, spot.strip) }
  @across.from <= lane < @across.to and @along.from <= step < @along.to
}

pub fn StraightStrip.paper(self, sheet: Sheet) -> List<Spot> {
  claim every spot: Spot {
    result.has(spot) == (@takes_in(spot) and not sheet.is_waste(spot.strip, spot.slot))
  }

  (strips, slots) = (@strips(), @slots())
  var paper = List<Spot>()
  for strip in strips.from..strips.to {
    for slot in slots.from..slots.to {
      invariant every spot: Spot {
        is_done = (spot.strip, spot.slot) < (strip, slot)
        paper.has(spot)
          == (is_done and @takes_in(spot) and not sheet.is_waste(spot.strip, spot.slot))
      }

      if not sheet.is_waste(strip, slot) { paper.push(Spot { strip, slot }) }
    }
  }

  paper
}
