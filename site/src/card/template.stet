// Where to cut and fold the flat sheet.
import ./bounds { Bounds }
import ./measures { sheet_length, sheet_width }
import ./runs { Run, covers, runs_of }
import ./sheet { Sheet, Spot }
import ./staircase { Facing }

// Seen from inside the card, a mountain points at you and a valley points away.
pub type Fold = mountain | valley

table fold_between(nearer: Facing, farther: Facing) -> Fold? {
  :level   | :upright => :valley
  :upright | :level   => :mountain
  _        | _        => none
}

// `cuts[strip]` has the cuts along a strip's left side, and `waste[strip]` the slots that are cut
// out of it. `cross_cuts[slot]`, `mountains[slot]` and `valleys[slot]` are along a slot's front
// side.
pub type Template {
  pub readonly cuts: List<List<Run>>,
  pub readonly waste: List<List<Run>>,
  pub readonly cross_cuts: List<List<Run>>,
  pub readonly mountains: List<List<Run>>,
  pub readonly valleys: List<List<Run>>,
}
  claim @cuts.size == sheet_width and @waste.size == sheet_width
  claim @cross_cuts.size == sheet_length
  claim @mountains.size == sheet_length and @valleys.size == sheet_length
  // Nothing is marked along the sheet's own edges.
  claim @cuts[0].is_empty() and @cross_cuts[0].is_empty()
  claim @mountains[0].is_empty() and @valleys[0].is_empty()
  // No cut reaches the front or the top edge of the card.
  claim every strip in 0..sheet_width {
    not covers(@cuts[strip], 0) and not covers(@cuts[strip], sheet_length - 1)
  }

pub spec fn Template.makes(self, sheet: Sheet) -> Bool {
  @wastes_for(sheet) and @cuts_for(sheet) and @cross_cuts_for(sheet) and @folds_for(sheet)
}

spec fn Template.wastes_for(self, sheet: Sheet) -> Bool {
  every strip in 0..sheet_width {
    every slot in 0..sheet_length { covers(@waste[strip], slot) == sheet.is_waste(strip, slot) }
  }
}

// Paper is cut from paper just where they'd stand in different places. So nothing tears as the
// card opens, and whatever matches is left as one panel. It's always cut from waste, and no line
// runs through a hole.
spec fn Template.cuts_for(self, sheet: Sheet) -> Bool {
  every strip in 1..sheet_width {
    every slot in 0..sheet_length {
      covers(@cuts[strip], slot)
        == match (sheet.is_waste(strip - 1, slot), sheet.is_waste(strip, slot)) {
          (false, false) => sheet.square(strip - 1, slot) != sheet.square(strip, slot)
          (true, true) => false
          else => true
        }
    }
  }
}

// A strip is cut across just where its paper meets its waste.
spec fn Template.cross_cuts_for(self, sheet: Sheet) -> Bool {
  every slot in 1..sheet_length {
    every strip in 0..sheet_width {
      covers(@cross_cuts[slot], strip)
        == (sheet.is_waste(strip, slot - 1) != sheet.is_waste(strip, slot))
    }
  }
}

// There's a valley wherever a strip's paper starts to climb, a mountain wherever it levels off, and
// no other fold. So no cut is also a fold.
spec fn Template.folds_for(self, sheet: Sheet) -> Bool {
  every slot in 1..sheet_length {
    every strip in 0..sheet_width {
      turn = (sheet.square(strip, slot - 1).facing, sheet.square(strip, slot).facing)
      is_paper = not sheet.is_waste(strip, slot - 1) and not sheet.is_waste(strip, slot)
      covers(@valleys[slot], strip) == (is_paper and turn == (:level, :upright))
        and covers(@mountains[slot], strip) == (is_paper and turn == (:upright, :level))
    }
  }
}

pub fn Template.of(sheet: Sheet) -> Template {
  claim result.makes(sheet)

  Template {
    cuts: List.filled_by(sheet_width, strip => cuts_beside(sheet, strip)),
    waste: List.filled_by(sheet_width, strip => waste_in(sheet, strip)),
    cross_cuts: List.filled_by(sheet_length, slot => cuts_before(sheet, slot)),
    mountains: List.filled_by(sheet_length, slot => folds_before(sheet, slot, :mountain)),
    valleys: List.filled_by(sheet_length, slot => folds_before(sheet, slot, :valley)),
  }
}

fn cuts_beside(sheet: Sheet, strip: Int) -> List<Run> {
  if strip == 0 { return [] }
  runs_of(List.filled_by(sheet_length, slot => {
    (is_left_waste, is_right_waste) = (sheet.is_waste(strip - 1, slot), sheet.is_waste(strip, slot))
    if is_left_waste or is_right_waste { return is_left_waste != is_right_waste }
    sheet.square(strip - 1, slot) != sheet.square(strip, slot)
  }))
}

fn waste_in(sheet: Sheet, strip: Int) -> List<Run> {
  runs_of(List.filled_by(sheet_length, slot => sheet.is_waste(strip, slot)))
}

fn cuts_before(sheet: Sheet, slot: Int) -> List<Run> {
  if slot == 0 { return [] }
  runs_of(List.filled_by(sheet_width, strip => {
    sheet.is_waste(strip, slot - 1) != sheet.is_waste(strip, slot)
  }))
}

fn folds_before(sheet: Sheet, slot: Int, fold: Fold) -> List<Run> {
  if slot == 0 { return [] }
  runs_of(List.filled_by(sheet_width, strip => {
    fold_between(sheet.square(strip, slot - 1).facing, sheet.square(strip, slot).facing) == fold
      and not sheet.is_waste(strip, slot - 1)
      and not sheet.is_waste(strip, slot)
  }))
}

// Whether these squares are bounded only by cuts and the card's edges.
pub spec fn Template.cuts_round(self, piece: [Spot], bounds: Bounds) -> Bool {
  every a: Spot {
    every b: Spot {
      is_beside = (b.strip, b.slot) == (a.strip + 1, a.slot) and not covers(@cuts[b.strip], b.slot)
      is_beyond =
        (b.strip, b.slot) == (a.strip, a.slot + 1) and not covers(@cross_cuts[b.slot], b.strip)
      if bounds.has(a) and bounds.has(b) and (is_beside or is_beyond) {
        piece.has(a) == piece.has(b)
      }
    }
  }
}

// Whether just one square's edge of uncut paper joins these neighbors, with a cut at each end of it
// and an opening at one end or both.
pub spec fn Template.has_neck(self, before: Spot, after: Spot) -> Bool {
  Spot { strip, slot } = after
  is_beyond = (before.strip, before.slot) == (strip, slot - 1)
  is_beside = (before.strip, before.slot) == (strip - 1, slot) and not covers(@cuts[strip], slot)
  (far_strip, far_slot) = if is_beyond { (strip + 1, slot) } else { (strip, slot + 1) }
  (is_beyond or is_beside)
    and not covers(@waste[before.strip], before.slot)
    and not covers(@waste[strip], slot)
    and @cuts_corner(strip, slot)
    and @cuts_corner(far_strip, far_slot)
    and (@opens_corner(strip, slot) or @opens_corner(far_strip, far_slot))
}

// Whether a cut comes to this square's front left corner.
pub spec fn Template.cuts_corner(self, strip: Int, slot: Int) -> Bool {
  0 < strip < sheet_width
    and 0 < slot < sheet_length
    and (covers(@cuts[strip], slot - 1)
      or covers(@cuts[strip], slot)
      or covers(@cross_cuts[slot], strip - 1)
      or covers(@cross_cuts[slot], strip))
}

// Whether any of the four squares round that corner is waste.
spec fn Template.opens_corner(self, strip: Int, slot: Int) -> Bool {
  0 < strip < sheet_width and 0 < slot < sheet_length and any beside in strip - 1..=strip {
    covers(@waste[beside], slot - 1) or covers(@waste[beside], slot)
  }
}
