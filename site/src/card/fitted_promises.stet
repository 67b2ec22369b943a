// Promises to the user that the rules for the whole sheet still hold once it's been trimmed.
import ./bounds { Bounds, has_doorways, has_sturdy_floor, is_painted, reach_of }
import ./column { Column }
import ./held { held_is_attached, held_on_card, is_held }
import ./measures { CardSize, columns, half_length, margin, rows, sheet_length, sheet_width }
import ./painting { Cell, Painting }
import ./plan { Plan }
import ./runs { covers }
import ./sheet { Sheet, Spot, column_under, openings_under }
import ./staircase { Point, Staircase }
import ./straight_strips { StraightStrip }
import ./template { Template }

part proofs/fitted_promises

// Each column runs from the fitted card's front edge to its top edge, so it uses exactly that
// length. None of it pokes out when the card is shut.
pub proof fn columns_fit(painting: Painting, size: CardSize, bounds: Bounds, spot: Spot) {
  require Plan.of(painting, size).template is not none and Bounds.fitting(painting, size) == bounds
  require bounds.has(spot)

  spec square = Plan.of(painting, size).sheet.square(spot.strip, spot.slot)
  claim if spot.slot == bounds.front() { square.start == Point { height: 0, depth: bounds.half } }
  claim if spot.slot == bounds.top() - 1 { square.end() == Point { height: bounds.half, depth: 0 } }
  claim square.end().height + square.end().depth <= bounds.half

  stays_inside(painting, size, Plan.of(painting, size).sheet, bounds, spot)
}

// No cut, fold or waste is trimmed off, apart from the ends of the spine. No cut reaches the front
// edge, or comes within three squares of another edge.
pub proof fn loses_only_blank_paper(
  painting: Painting,
  size: CardSize,
  template: Template,
  bounds: Bounds,
  spot: Spot,
) {
  require Plan.of(painting, size).template == template and Bounds.fitting(painting, size) == bounds

  spec strip = spot.strip
  spec slot = spot.slot
  claim if covers(template.waste[strip], slot) { bounds.is_inside_rim(spot) }
  claim if covers(template.cuts[strip], slot) {
    bounds.left + 3 <= strip <= bounds.right - 3 and bounds.front() < slot < bounds.top() - 3
  }

  claim if covers(template.cross_cuts[slot], strip)
      or covers(template.mountains[slot], strip)
      or (covers(template.valleys[slot], strip) and slot != half_length) {
    bounds.left + 3 <= strip < bounds.right - 3 and bounds.front() < slot <= bounds.top() - 3
  }

  sheet = Plan.of(painting, size).sheet
  stays_inside(painting, size, sheet, bounds, spot)
  if strip > 0 {
    stays_inside(painting, size, sheet, bounds, Spot { strip: strip - 1, slot })
  }

  if slot > 0 {
    stays_inside(painting, size, sheet, bounds, Spot { strip, slot: slot - 1 })
  }
}

// Trimming makes no thin straight strip of its own, between the new front edge and a cut across the
// card. It can leave a crooked one, in front of doorways at several depths.
pub proof fn front_has_no_thin_bar(
  painting: Painting,
  size: CardSize,
  template: Template,
  bounds: Bounds,
  bar: StraightStrip,
) {
  require Plan.of(painting, size).template == template and Bounds.fitting(painting, size) == bounds
  require bar.course == :bar and bar.across.from == bounds.front() and bar.across.to < sheet_length
  require every strip in bar.along.from..bar.along.to {
    covers(template.cross_cuts[bar.across.to], strip)
  }

  claim not bar.may_tear(size)

  // A cut that's this near the front is the edge of a doorway, so the card has left room for it.
  width = bar.across.size()
  if width >= margin { return }
  sheet = Plan.of(painting, size).sheet
  prove every strip in bar.along.from..bar.along.to {
    margin <= strip < sheet_width - margin
      and painting.inks[strip - margin][0] == :opening
      and bounds.half - painting.depths[strip - margin][0] <= width
  } by {
    slot = if sheet.is_waste(strip, bar.across.to) { bar.across.to } else { bar.across.to - 1 }
    near_front_is_doorway(painting, size, sheet, bounds, Spot { strip, slot })
  }

  (from, to) = (bar.along.from - margin, bar.along.to - margin)
  prove 0 <= from < to <= columns
  prove has_doorways(bounds.half, width, painting, from, to)
  prove is_painted(painting, Cell { column: from, row: 0 })
  prove has_sturdy_floor(bounds.half, width, painting, size)
}

// No panel was held or attached by the paper that's trimmed off.
pub proof fn stays_held(
  painting: Painting,
  size: CardSize,
  template: Template,
  bounds: Bounds,
  piece: List<Spot>,
  spot: Spot,
) {
  require Plan.of(painting, size).template == template and Bounds.fitting(painting, size) == bounds
  require bounds.has(spot) and not covers(template.waste[spot.strip], spot.slot)
  claim is_held(Plan.of(painting, size).sheet, spot, bounds)
  claim if template.cuts_round(piece, bounds) {
    piece.has(spot) == piece.has(Spot { strip: bounds.left, slot: bounds.front() })
  }

  sheet = Plan.of(painting, size).sheet
  prove every other: Spot { bounds.is_inside_rim(other) or sheet.is_plain(other) } by {
    stays_inside(painting, size, sheet, bounds, other)
  }

  held_on_card(bounds, sheet, spot)
  if template.cuts_round(piece, bounds) {
    prove every strip in bounds.left..bounds.right {
      not covers(template.cuts[strip], bounds.front())
    } by {
      loses_only_blank_paper(painting, size, template, bounds, Spot { strip, slot: bounds.front() })
    }

    held_is_attached(sheet, template, piece, spot, bounds)
  }
}
