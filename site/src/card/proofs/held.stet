// Lemmas about the paper that's always held, and about what being held is worth.
part of held

// A walk can begin one step earlier.
proof fn steps_lead(sheet: Sheet, to: Spot, edge: Edge) {
  require leads_to(sheet, to, edge, whole_sheet)
  claim every from: Spot {
    if may_step(sheet, from, to, edge) { leads_to(sheet, from, edge, whole_sheet) }
  }
}

// A strip with no opening is a walk to each edge.
proof fn whole_strip_leads(sheet: Sheet, spot: Spot, edge: Edge) {
  require not sheet.openings[spot.strip].has(true)
  claim leads_to(sheet, spot, edge, whole_sheet)
  decreases (spot.slot - edge.slot).abs()

  if spot.slot == edge.slot { return }
  next = Spot { ..spot, slot: spot.slot + edge.heading }
  whole_strip_leads(sheet, next, edge)
}

internal proof fn whole_strip_is_held(sheet: Sheet, spot: Spot) {
  require not sheet.openings[spot.strip].has(true)
  claim is_held(sheet, spot, whole_sheet)

  // The prover could find the second walk by itself, but the reader needs both.
  whole_strip_leads(sheet, spot, :front)
  whole_strip_leads(sheet, spot, :top)
  prove every piece: List<Spot> {
    every line in 0..sheet_length {
      if piece.has(spot) and ends_at_lines(piece, sheet, whole_sheet) {
        any other in piece { not may_turn_about(sheet, other, line) }
      }
    }
  } by {
    if piece.has(spot) and ends_at_lines(piece, sheet, whole_sheet) {
      is_stopped(sheet, piece, spot, line)
    }
  }
}

// With no opening in the way, going away from the line leads to another fold or to an edge.
proof fn is_stopped(sheet: Sheet, piece: List<Spot>, spot: Spot, line: Int) {
  require not sheet.openings[spot.strip].has(true)
  require piece.has(spot) and ends_at_lines(piece, sheet, whole_sheet)
  claim any other in piece { not may_turn_about(sheet, other, line) }
  decreases if line <= spot.slot { sheet_length - spot.slot } else { spot.slot }

  if not may_turn_about(sheet, spot, line) { return }
  next = Spot { ..spot, slot: if line <= spot.slot { spot.slot + 1 } else { spot.slot - 1 } }
  is_stopped(sheet, piece, next, line)
}

// Above the painting, the back is in one piece with the margin.
proof fn upper_back_leads(sheet: Sheet, spot: Spot, edge: Edge) {
  require spot.slot >= half_length + rows
  claim leads_to(sheet, spot, edge, whole_sheet)
  decreases spot.strip

  if spot.strip == 0 {
    whole_strip_leads(sheet, spot, edge)
  } else {
    next = Spot { ..spot, strip: spot.strip - 1 }
    upper_back_leads(sheet, next, edge)
  }
}

proof fn upper_back_has_edge(sheet: Sheet, piece: List<Spot>, spot: Spot) {
  require spot.slot >= half_length + rows and ends_at_lines(piece, sheet, whole_sheet)
  claim piece.has(spot) == piece.has(Spot { ..spot, slot: sheet_length - 1 })
  decreases sheet_length - spot.slot

  if spot.slot == sheet_length - 1 { return }
  next = Spot { ..spot, slot: spot.slot + 1 }
  upper_back_has_edge(sheet, piece, next)
}

internal proof fn held_unless_on_building(sheet: Sheet, spot: Spot) {
  claim is_held(sheet, spot, whole_sheet) or is_on_building(sheet, spot)

  // What's off the building is either in a margin, which has no openings, or above the painting.
  if not (margin <= spot.strip < margin + columns) {
    whole_strip_is_held(sheet, spot)
  } else if spot.slot >= half_length + rows {
    upper_back_leads(sheet, spot, :front)
    upper_back_leads(sheet, spot, :top)
    prove every piece: List<Spot> {
      if piece.has(spot) and ends_at_lines(piece, sheet, whole_sheet) {
        not has_one_hinge(piece, sheet)
      }
    } by {
      if ends_at_lines(piece, sheet, whole_sheet) { upper_back_has_edge(sheet, piece, spot) }
    }
  }
}

// No walk crosses a cut, so paper that's held is in one piece with the card's front edge.
internal proof fn held_is_attached(
  sheet: Sheet,
  template: Template,
  piece: List<Spot>,
  spot: Spot,
  bounds: Bounds,
) {
  require template.makes(sheet)
    and template.cuts_round(piece, bounds)
    and is_held(sheet, spot, bounds)
  require every strip in bounds.left..bounds.right {
    not covers(template.cuts[strip], bounds.front())
  }

  claim piece.has(spot) == piece.has(Spot { strip: bounds.left, slot: bounds.front() })

  marks = marks_for(piece, piece.has(Spot { strip: bounds.left, slot: bounds.front() }))
  prove every strip in bounds.left..bounds.right { marks[strip][bounds.front()] } by {
    front_edge_is_whole(template, piece, strip, bounds)
  }

  prove has_every_walk(marks, sheet, :front, bounds)
}

proof fn front_edge_is_whole(template: Template, piece: List<Spot>, strip: Int, bounds: Bounds) {
  require template.cuts_round(piece, bounds) and bounds.has_strip(strip)
  require every side in bounds.left..bounds.right {
    not covers(template.cuts[side], bounds.front())
  }

  claim piece.has(Spot { strip, slot: bounds.front() })
    == piece.has(Spot { strip: bounds.left, slot: bounds.front() })
  decreases strip

  if strip > bounds.left { front_edge_is_whole(template, piece, strip - 1, bounds) }
}

// The squares that are in this piece, or else those that aren't.
spec fn marks_for(piece: [Spot], is_in: Bool) -> Marks {
  claim every spot: Spot { result[spot.strip][spot.slot] == (piece.has(spot) == is_in) }

  spot = piece.first() else return [[not is_in; sheet_length]; sheet_width]
  var marks = marks_for(piece[1..], is_in)
  marks[spot.strip][spot.slot] = is_in
  marks
}
