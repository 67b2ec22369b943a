// Finds paper that's cut free on both sides, and is too thin to survive being folded.
import ./measures { CardSize, columns, half_length, margin, rows, sheet_length, sheet_width }
import ./painting { Cell, Painting }
import ./runs { Run, covers, runs_of }
import ./sheet { Sheet, Spot }
import ./template { Template }

// These are rules of thumb for card stock and a craft knife.
pub const flimsy_under_mm = 4
pub const sturdy_from_mm = 9
pub const most_widths_long = 6

claim every size: CardSize { margin * size.square_mm >= sturdy_from_mm }

// The measures are in squares.
pub fn is_too_thin(width: Int, length: Int, size: CardSize) -> Bool {
  width_mm = width * size.square_mm
  width_mm < flimsy_under_mm or (width_mm < sturdy_from_mm and length > most_widths_long * width)
}

// The page suggests a larger card as a cure, so that must never make a strip worse.
pub proof fn larger_is_safer(width: Int, length: Int, smaller: CardSize, larger: CardSize) {
  require 0 < width <= sheet_width and smaller.square_mm <= larger.square_mm
  claim if is_too_thin(width, length, larger) { is_too_thin(width, length, smaller) }
}

pub data ThinStrip { across: Run, along: Run }
  where 0 <= across.from < across.to <= sheet_width and 0 <= along.from < along.to <= sheet_length

// Whether it's a whole strip, from where its paper is first cut free to where it's held again.
pub spec fn ThinStrip.is_cut_by(self, template: Template) -> Bool {
  (from, to) = (@along.from, @along.to)
  0 < @across.from < @across.to < sheet_width
    and 0 < from < to < sheet_length
    and (every slot in from..to { hangs_free(template, @across, slot) })
    and not hangs_free(template, @across, from - 1)
    and not hangs_free(template, @across, to)
}

// Whether there's a cut on each side of this paper. A slit between them holds nothing up, so it
// doesn't end a strip, and one strip can have narrower ones in it.
spec fn hangs_free(template: Template, across: Run, slot: Int) -> Bool {
  every side in [across.from, across.to] { covers(template.cuts[side], slot) }
}

// The rule in README.md's own figures, so that a slip in the code's can't go unnoticed.
pub spec fn ThinStrip.may_tear(self, size: CardSize) -> Bool {
  width_mm = (@across.to - @across.from) * size.square_mm
  length_mm = (@along.to - @along.from) * size.square_mm
  width_mm < 4 or (width_mm < 9 and length_mm > 6 * width_mm)
}

pub fn thin_strips(template: Template, size: CardSize) -> List<ThinStrip> {
  // Every strip that's too thin is listed, once, and nothing else is.
  claim every thin: ThinStrip {
    result.has(thin) == (thin.is_cut_by(template) and thin.may_tear(size))
  }

  claim result.all_distinct(thin => thin)

  var found = List<ThinStrip>()
  for left in 1..sheet_width {
    for right in left + 1..min(left + sturdy_from_mm.ceil_div(size.square_mm), sheet_width) {
      invariant every thin: ThinStrip {
        is_done = (thin.across.from, thin.across.to) < (left, right)
        found.has(thin) == (is_done and thin.is_cut_by(template) and thin.may_tear(size))
      }

      found.append(thin_along(template, Run { from: left, to: right }, size))
    }
  }

  found
}

// The thin strips that have just these two sides.
fn thin_along(template: Template, across: Run, size: CardSize) -> List<ThinStrip> {
  require 0 < across.from < across.to < sheet_width
  claim every thin: ThinStrip {
    result.has(thin) == (thin.across == across and thin.is_cut_by(template) and thin.may_tear(size))
  }

  claim result.all_distinct(thin => thin)

  (left, right) = (template.cuts[across.from], template.cuts[across.to])
  free = List.filled_by(sheet_length, slot => covers(left, slot) and covers(right, slot))
  prove not free[0] and not free[sheet_length - 1]

  runs = runs_of(free)
  var found = List<ThinStrip>()
  for at, along in runs {
    invariant every thin: ThinStrip {
      found.has(thin)
        == (thin.across == across and runs[..at].has(thin.along) and thin.may_tear(size))
    }

    if is_too_thin(across.size(), along.size(), size) { found.push(ThinStrip { across, along }) }
  }

  found
}

// Two posts that stand side by side are two strips to widen, and not three with the pair.
pub fn count_narrowest(strips: [ThinStrip]) -> Int {
  strips.count(thin => not strips.any(other => other.is_slit_from(thin)))
}

fn ThinStrip.is_slit_from(self, wider: ThinStrip) -> Bool {
  @across.size() < wider.across.size()
    and @across.overlaps(wider.across)
    and @along.overlaps(wider.along)
}

pub spec fn ThinStrip.takes_in(self, spot: Spot) -> Bool {
  @across.from <= spot.strip < @across.to and @along.from <= spot.slot < @along.to
}

pub fn spots_in(strips: [ThinStrip]) -> Set<Spot> {
  claim every spot: Spot {
    result.has(spot) == any thin in strips { thin.takes_in(spot) }
  }

  var spots = Set<Spot>()
  for thin in strips {
    for strip in thin.across.from..thin.across.to {
      for slot in thin.along.from..thin.along.to { spots.add(Spot { strip, slot }) }
    }
  }

  spots
}

// Whether it's in one of the painting's columns, and no higher than its top.
pub spec fn is_on_building(sheet: Sheet, spot: Spot) -> Bool {
  margin <= spot.strip < margin + columns
    and sheet.square(spot.strip, spot.slot).end().height <= rows
}

// So every warning has cells to mark on the grid.
pub proof fn strips_are_on_building(
  painting: Painting,
  sheet: Sheet,
  template: Template,
  thin: ThinStrip,
  spot: Spot,
) {
  require Sheet.of(painting) == sheet and template.makes(sheet)
  require thin.is_cut_by(template) and thin.takes_in(spot)
  claim is_on_building(sheet, spot)

  (left, right) = (thin.across.from, thin.across.to)
  prove hangs_free(template, thin.across, spot.slot)
  prove sheet.square(left - 1, spot.slot) != sheet.square(left, spot.slot)
  prove sheet.square(right - 1, spot.slot) != sheet.square(right, spot.slot)
}

// The painting doesn't show level paper, so a ledge is blamed on the cell under it, and the floor
// on the cell that stands on it.
pub fn cell_behind(sheet: Sheet, spot: Spot) -> Cell {
  proved require is_on_building(sheet, spot)
  claim never panics

  square = sheet.square(spot.strip, spot.slot)
  row = if square.facing == :upright {
    square.start.height
  } else {
    max(square.start.height - 1, 0)
  }

  Cell { column: spot.strip - margin, row }
}
