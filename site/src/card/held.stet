// Finds paper that openings have left to flap, rock or fall out.
import ./bounds { Bounds, whole_sheet }
import ./marks { is_on_building }
import ./measures { columns, half_length, margin, rows, sheet_length, sheet_width }
import ./panels { Panel, are_joined, are_panels_of, ends_at_lines }
import ./runs { covers }
import ./sheet { Sheet, Spot }
import ./template { Template }

part proofs/held
part proofs/held_on_card

// The floor is the panel that has the sheet's front edge, and the back is the one with its top
// edge.
table Edge | slot: Int        | heading: Int {
  front    | 0                | -1
  top      | sheet_length - 1 | 1
}

// Some of the sheet's squares, by strip and then by slot.
type Marks = [[Bool; sheet_length]; sheet_width]

// Paper that lacks either way is only hinged, and nothing makes it stand up as the card opens. Only
// the paper that's on the card counts.
pub spec fn is_held(sheet: Sheet, spot: Spot, bounds: Bounds) -> Bool {
  leads_to(sheet, spot, :front, bounds)
    and leads_to(sheet, spot, :top, bounds)
    and not rocks(sheet, spot, bounds)
}

// Whether its whole panel could turn about one line, while the rest of the card stayed still.
spec fn rocks(sheet: Sheet, spot: Spot, bounds: Bounds) -> Bool {
  any piece: List<Spot> { piece.has(spot) and is_seesaw(piece, sheet, bounds) }
}

spec fn is_seesaw(piece: [Spot], sheet: Sheet, bounds: Bounds) -> Bool {
  has_no_edge = every spot in piece {
    bounds.has_strip(spot.strip) and bounds.front() < spot.slot < bounds.top() - 1
  }

  has_no_edge and has_one_hinge(piece, sheet) and ends_at_lines(piece, sheet, bounds)
}

fn has_one_hinge(piece: [Spot], sheet: Sheet) -> Bool {
  claim result == any line in 0..sheet_length {
    every spot in piece { may_turn_about(sheet, spot, line) }
  }

  for line in 0..sheet_length {
    if piece.all(spot => may_turn_about(sheet, spot, line)) { return true }
  }

  false
}

// Lines are numbered by the slot that they're in front of. The floor and the back each have an edge
// of the sheet, and are held by whoever opens the card.
fn may_turn_about(sheet: Sheet, spot: Spot, line: Int) -> Bool {
  Spot { strip, slot } = spot
  0 < slot < sheet_length - 1
    and (line == slot or not is_folded(sheet, strip, slot))
    and (line == slot + 1 or not is_folded(sheet, strip, slot + 1))
}

fn is_folded(sheet: Sheet, strip: Int, line: Int) -> Bool {
  sheet.square(strip, line - 1).facing != sheet.square(strip, line).facing
    and not sheet.is_waste(strip, line - 1)
    and not sheet.is_waste(strip, line)
}

// Whether some walk gets from here to the edge, so that tracing every walk back can't miss it.
spec fn leads_to(sheet: Sheet, spot: Spot, edge: Edge, bounds: Bounds) -> Bool {
  every marks: Marks {
    if has_every_walk(marks, sheet, edge, bounds) { marks[spot.strip][spot.slot] }
  }
}

spec fn has_every_walk(marks: Marks, sheet: Sheet, edge: Edge, bounds: Bounds) -> Bool {
  slot = if edge == :front { bounds.front() } else { bounds.top() - 1 }
  (every strip in bounds.left..bounds.right { marks[strip][slot] }) and every from: Spot {
    every to: Spot {
      is_step = bounds.has(from) and bounds.has(to) and may_step(sheet, from, to, edge)
      if is_step and marks[to.strip][to.slot] { marks[from.strip][from.slot] }
    }
  }
}

// A walk goes anywhere within a panel, and crosses a fold only toward its edge.
spec fn may_step(sheet: Sheet, from: Spot, to: Spot, edge: Edge) -> Bool {
  is_paper = not sheet.is_waste(from.strip, from.slot) and not sheet.is_waste(to.strip, to.slot)
  is_onward =
    to.strip == from.strip and to.slot == from.slot + (if edge == :front { -1 } else { 1 })
  are_joined(from, to, sheet) or are_joined(to, from, sheet) or (is_paper and is_onward)
}

pub fn unheld_paper(sheet: Sheet, panels: [Panel]) -> List<Spot> {
  proved require are_panels_of(panels, sheet)
  claim every spot: Spot {
    result.has(spot)
      == (not sheet.is_waste(spot.strip, spot.slot) and not is_held(sheet, spot, whole_sheet))
  }

  // Most paintings have no openings, and this runs at every move of a stroke.
  if not sheet.has_openings() {
    prove every spot: Spot { is_held(sheet, spot, whole_sheet) } by {
      whole_strip_is_held(sheet, spot)
    }

    return []
  }

  (to_floor, to_back) = (trace_back(sheet, :front), trace_back(sheet, :top))
  rocking = rocking_paper(sheet, panels)
  var unheld = List<Spot>()
  for strip in 0..sheet_width {
    for slot in 0..sheet_length {
      invariant every spot: Spot {
        is_done = (spot.strip, spot.slot) < (strip, slot)
        is_marked = to_floor[spot.strip][spot.slot] and to_back[spot.strip][spot.slot]
        unheld.has(spot)
          == (is_done
            and (not is_marked or rocking.has(spot))
            and not sheet.is_waste(spot.strip, spot.slot))
      }

      here = Spot { strip, slot }
      if to_floor[strip][slot] and to_back[strip][slot] and not rocking.has(here) { continue }
      if not sheet.is_waste(strip, slot) { unheld.push(here) }
    }
  }

  unheld
}

fn rocking_paper(sheet: Sheet, panels: [Panel]) -> Set<Spot> {
  proved require are_panels_of(panels, sheet)
  claim every spot: Spot {
    sheet.is_waste(spot.strip, spot.slot) or result.has(spot) == rocks(sheet, spot, whole_sheet)
  }

  var rocking = Set<Spot>()
  for at, panel in panels {
    invariant every spot in rocking { rocks(sheet, spot, whole_sheet) }
    invariant every earlier in panels[..at] {
      every spot in earlier.spots { rocking.has(spot) or not rocks(sheet, spot, whole_sheet) }
    }

    prove every piece: List<Spot> {
      if ends_at_lines(piece, sheet, whole_sheet) and any spot in panel.spots { piece.has(spot) } {
        every spot in panel.spots { piece.has(spot) }
      }
    }

    if has_one_hinge(panel.spots, sheet) { rocking.extend(panel.spots) }
  }

  rocking
}

fn trace_back(sheet: Sheet, edge: Edge) -> Marks {
  claim every spot: Spot {
    result[spot.strip][spot.slot] == leads_to(sheet, spot, edge, whole_sheet)
  }

  var marks: Marks = [[false; sheet_length]; sheet_width]
  var pending = List.filled_by(sheet_width, strip => Spot { strip, slot: edge.slot })
  while pending.pop() is some(spot) {
    invariant every known: Spot {
      if marks[known.strip][known.slot] or pending.has(known) {
        leads_to(sheet, known, edge, whole_sheet) and not sheet.is_waste(known.strip, known.slot)
      }
    }

    invariant every strip in 0..sheet_width {
      marks[strip][edge.slot] or pending.has(Spot { strip, slot: edge.slot })
    }

    invariant every from: Spot {
      every to: Spot {
        if may_step(sheet, from, to, edge) and marks[to.strip][to.slot] {
          marks[from.strip][from.slot] or pending.has(from)
        }
      }
    }

    if marks[spot.strip][spot.slot] { continue }
    marks[spot.strip][spot.slot] = true
    proof steps_lead(sheet, spot, edge)
    pending.append(steps_onto(sheet, spot, edge))
  }

  prove has_every_walk(marks, sheet, edge, whole_sheet)
  marks
}

// The squares that a walk to this edge can step here from.
fn steps_onto(sheet: Sheet, to: Spot, edge: Edge) -> List<Spot> {
  require not sheet.is_waste(to.strip, to.slot)
  claim every from: Spot { result.has(from) == may_step(sheet, from, to, edge) }

  Spot { strip, slot } = to
  here = sheet.square(strip, slot)
  var found = List<Spot>()
  for beside in [strip - 1, strip + 1] {
    if not (0 <= beside < sheet_width) or sheet.is_waste(beside, slot) { continue }
    if sheet.square(beside, slot) == here { found.push(Spot { strip: beside, slot }) }
  }

  for next in [slot - 1, slot + 1] {
    if not (0 <= next < sheet_length) or sheet.is_waste(strip, next) { continue }
    if next + edge.heading == slot or sheet.square(strip, next).facing == here.facing {
      found.push(Spot { strip, slot: next })
    }
  }

  found
}
