// Finds paper that's cut free on both sides, and is too thin to survive being folded.
import ./measures { CardSize, margin, sheet_length, sheet_width }
import ./painting { Cell }
import ./runs { Run, covers, runs_of }
import ./sheet { Sheet, Spot }
import ./template { Template }

// These are rules of thumb for card stock and a craft knife.
pub const flimsy_under_mm = 4
pub const sturdy_from_mm = 9
pub const most_widths_long = 6

claim every size: CardSize { margin * size.square_mm >= sturdy_from_mm }

// The measures are in squares.
pub fn is_too_thin(width: Int, length: Int, size: CardSize) -> Bool {
  width_mm = width * size.square_mm
  width_mm < flimsy_under_mm or (width_mm < sturdy_from_mm and length > most_widths_long * width)
}

// The page suggests a larger card as a cure, so that must never make a strip worse.
pub proof fn larger_is_safer(width: Int, length: Int, smaller: CardSize, larger: CardSize) {
  require 0 < width <= sheet_width and smaller.square_mm <= larger.square_mm
  claim if is_too_thin(width, length, larger) { is_too_thin(width, length, smaller) }
}

pub data ThinStrip { across: Run, along: Run }

pub fn thin_strips(template: Template, size: CardSize) -> List<ThinStrip> {
  var found = List<ThinStrip>()
  for left in 1..sheet_width {
    for right in left + 1..min(left + sturdy_from_mm.ceil_div(size.square_mm), sheet_width) {
      across = Run { from: left, to: right }
      for along in runs_of(List.filled_by(sheet_length, slot => is_free(template, across, slot))) {
        if is_too_thin(across.size(), along.size(), size) {
          found.push(ThinStrip { across, along })
        }
      }
    }
  }

  found
}

// Whether the paper is cut on both sides here, and is in one piece between them.
fn is_free(template: Template, across: Run, slot: Int) -> Bool {
  covers(template.cuts[across.from], slot)
    and covers(template.cuts[across.to], slot)
    and not template.cuts[across.from + 1..across.to].any(cuts => covers(cuts, slot))
}

pub fn spots_in(strips: [ThinStrip]) -> Set<Spot> {
  var spots = Set<Spot>()
  for thin in strips {
    for strip in thin.across.from..thin.across.to {
      for slot in thin.along.from..thin.along.to { spots.add(Spot { strip, slot }) }
    }
  }

  spots
}

// The painting doesn't show level paper, so a ledge is blamed on the cell under it, and the floor
// on the cell that stands on it.
pub fn cell_behind(sheet: Sheet, spot: Spot) -> Cell {
  square = sheet.square(spot.strip, spot.slot)
  row = if square.facing == :upright {
    square.start.height
  } else {
    max(square.start.height - 1, 0)
  }

  Cell { column: spot.strip - margin, row }
}
