// Paper that's too thin, in one form whatever its shape. The two searches that find it are in
// straight_strips.stet and necks.stet.
import ./marks { can_mark_all }
import ./measures { CardSize, sheet_width }
import ./necks { crooked_strips, is_pinched }
import ./runs { Run }
import ./sheet { Sheet, Spot }
import ./straight_strips { StraightStrip, straight_strips, strips_can_be_marked }
import ./template { Template }

pub type Shape = straight(StraightStrip) | crooked

// `paper` has no waste in it, though a straight strip's rectangle may.
pub data ThinStrip { shape: Shape, paper: List<Spot> }

pub fn ThinStrip.straight(strip: StraightStrip, sheet: Sheet) -> ThinStrip {
  ThinStrip { shape: :straight(strip), paper: strip.paper(sheet) }
}

// Whether it has paper for a warning to show, and a straight one has all of its own.
pub spec fn ThinStrip.is_paper_of(self, sheet: Sheet) -> Bool {
  can_mark_all(@paper, sheet)
    and if @shape is :straight(strip) {
      every spot: Spot {
        @paper.has(spot) == (strip.takes_in(spot) and not sheet.is_waste(spot.strip, spot.slot))
      }
    }
}

pub spec fn has_straight(found: [ThinStrip], strip: StraightStrip) -> Bool {
  any thin in found { thin.shape == :straight(strip) }
}

pub spec fn repeats_no_straight(found: [ThinStrip]) -> Bool {
  every later, thin in found {
    every earlier in 0..later { thin.shape == :crooked or found[earlier].shape != thin.shape }
  }
}

// The straight ones come first.
pub fn thin_strips(sheet: Sheet, template: Template, size: CardSize) -> List<ThinStrip> {
  proved require template.makes(sheet)
  claim every thin in result { thin.is_paper_of(sheet) }
  claim every strip: StraightStrip {
    has_straight(result, strip) == (strip.is_cut_by(template) and strip.may_tear(size))
  }

  claim repeats_no_straight(result)

  // Each crooked one that's found is listed, and so each narrow neck has paper here.
  spec known =
    paper_in(straight_strips(template, size).map(strip => ThinStrip.straight(strip, sheet)))
  claim every paper: List<Spot> {
    result.has(ThinStrip { shape: :crooked, paper })
      == crooked_strips(sheet, size, known).has(paper)
  }

  claim every before: Spot {
    every after: Spot {
      if size.square_mm < 4 and is_pinched(sheet, before, after) {
        any thin in result { thin.paper.has(before) or thin.paper.has(after) }
      }
    }
  }

  prove every strip: StraightStrip {
    if strip.is_cut_by(template) { strip.can_be_marked(sheet) }
  } by {
    if strip.is_cut_by(template) { strips_can_be_marked(sheet, template, strip) }
  }

  straight = straight_strips(template, size).map(strip => ThinStrip.straight(strip, sheet))
  crooked = crooked_strips(sheet, size, paper_in(straight))
  straight + crooked.map(paper => ThinStrip { shape: :crooked, paper })
}

// The sheet's strips that it lies across.
pub fn ThinStrip.strips(self) -> Run {
  if @shape is :straight(strip) { return strip.strips() }
  var from = sheet_width, to = 0
  for spot in @paper {
    from = min(from, spot.strip)
    to = max(to, spot.strip + 1)
  }

  Run { from, to }
}

pub fn paper_in(found: [ThinStrip]) -> Set<Spot> {
  claim every spot: Spot {
    result.has(spot) == any thin in found { thin.paper.has(spot) }
  }

  var spots = Set<Spot>()
  for thin in found { spots.extend(thin.paper) }
  spots
}

// How many places there are to widen. A straight strip with thinner ones in it is counted by those,
// and a crooked one isn't counted if it shares paper with any that's listed before it.
pub fn count_places(found: [ThinStrip]) -> Int {
  var count = 0, seen = Set<Spot>()
  for thin in found {
    is_repeat = match thin.shape {
      :straight(strip) =>
        found.any(other => other.shape is :straight(rival) and rival.stands_for(strip))
      :crooked => thin.paper.any(spot => seen.has(spot))
    }

    if not is_repeat { count += 1 }
    seen.extend(thin.paper)
  }

  count
}
