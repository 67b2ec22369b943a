// Lemmas that paper which is held on the whole sheet is held on a card with a plain rim.
part of held

// A walk that strays off the card can follow the rim instead.
internal proof fn held_on_card(bounds: Bounds, sheet: Sheet, spot: Spot) {
  require bounds.has_plain_rim(sheet)
  require bounds.has(spot) and is_held(sheet, spot, whole_sheet)
  claim is_held(sheet, spot, bounds)

  prove every edge: Edge {
    every marks: Marks {
      if has_every_walk(marks, sheet, edge, bounds) { marks[spot.strip][spot.slot] }
    }
  } by {
    if has_every_walk(marks, sheet, edge, bounds) { walks_spread(bounds, marks, sheet, edge, spot) }
  }

  prove every piece: List<Spot> {
    if is_seesaw(piece, sheet, bounds) { ends_at_lines(piece, sheet, whole_sheet) }
  } by {
    if is_seesaw(piece, sheet, bounds) {
      prove every other in piece { bounds.left < other.strip < bounds.right - 1 } by {
        seesaw_is_off_sides(bounds, sheet, piece, other)
      }
    }
  }
}

// Along the card's sides there's only floor and back, which lead to its front and top edges.
proof fn seesaw_is_off_sides(bounds: Bounds, sheet: Sheet, piece: List<Spot>, spot: Spot) {
  require bounds.has_plain_rim(sheet)
  require is_seesaw(piece, sheet, bounds) and piece.has(spot)
  claim bounds.left < spot.strip < bounds.right - 1
  decreases if spot.slot < half_length { spot.slot } else { sheet_length - spot.slot }

  if bounds.left < spot.strip < bounds.right - 1 { return }
  next = Spot { ..spot, slot: if spot.slot < half_length { spot.slot - 1 } else { spot.slot + 1 } }
  seesaw_is_off_sides(bounds, sheet, piece, next)
}

proof fn walks_spread(bounds: Bounds, marks: Marks, sheet: Sheet, edge: Edge, spot: Spot) {
  require bounds.has_plain_rim(sheet)
  require has_every_walk(marks, sheet, edge, bounds)
  require bounds.has(spot) and leads_to(sheet, spot, edge, whole_sheet)
  claim marks[spot.strip][spot.slot]

  wide = spread(bounds, marks, sheet_width * sheet_length)
  prove every from: Spot {
    every to: Spot {
      if may_step(sheet, from, to, edge) and wide[to.strip][to.slot] { wide[from.strip][from.slot] }
    }
  } by {
    if may_step(sheet, from, to, edge) { step_follows_rim(bounds, sheet, from, to, edge) }
  }

  prove every strip in 0..sheet_width { wide[strip][edge.slot] } by {
    near = nearest(bounds, Spot { strip, slot: edge.slot })
    prove wide[strip][edge.slot] == marks[near.strip][near.slot]
  }

  prove has_every_walk(wide, sheet, edge, whole_sheet)
}

proof fn step_follows_rim(bounds: Bounds, sheet: Sheet, from: Spot, to: Spot, edge: Edge) {
  require bounds.has_plain_rim(sheet)
  require may_step(sheet, from, to, edge)
  claim nearest(bounds, from) == nearest(bounds, to)
    or may_step(sheet, nearest(bounds, from), nearest(bounds, to), edge)
}

spec fn nearest(bounds: Bounds, spot: Spot) -> Spot {
  Spot {
    strip: max(bounds.left, min(spot.strip, bounds.right - 1)),
    slot: max(bounds.front(), min(spot.slot, bounds.top() - 1)),
  }
}

// Gives each of the first `count` squares the mark of the nearest one that's on the card.
spec fn spread(bounds: Bounds, marks: Marks, count: Int) -> Marks {
  require 0 <= count <= sheet_width * sheet_length
  claim every spot: Spot {
    near = nearest(bounds, spot)
    spot.strip * sheet_length + spot.slot >= count
      or result[spot.strip][spot.slot] == marks[near.strip][near.slot]
  }

  decreases count

  if count == 0 { return marks }
  last = Spot { strip: (count - 1) / sheet_length, slot: (count - 1) % sheet_length }
  near = nearest(bounds, last)
  var wide = spread(bounds, marks, count - 1)
  wide[last.strip][last.slot] = marks[near.strip][near.slot]
  wide
}
