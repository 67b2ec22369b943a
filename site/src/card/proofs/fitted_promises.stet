// Lemmas about where a painting's paper can be on the card that fits it.
part of fitted_promises

proof fn stays_inside(
  painting: Painting,
  size: CardSize,
  sheet: Sheet,
  bounds: Bounds,
  spot: Spot,
) {
  require sheet.shows(painting) and sheet.opens(painting) and bounds.fits(painting, size)

  spec square = sheet.square(spot.strip, spot.slot)
  claim bounds.is_inside_rim(spot) or sheet.is_plain(spot)
  claim if bounds.has(spot) { square.end().height + square.end().depth <= bounds.half }
  claim bounds.width() > 2 * margin and bounds.half > margin

  column = column_under(painting, spot.strip)
  has_room(painting, size, bounds, spot.strip)
  keeps_behind(sheet.strips[spot.strip], column, spot.slot)
}

proof fn has_room(painting: Painting, size: CardSize, bounds: Bounds, strip: Int) {
  require bounds.fits(painting, size)
  claim bounds.width() > 2 * margin and bounds.half > margin
  claim every row in 0..rows {
    depth = column_under(painting, strip)[row]
    if depth > 0 or openings_under(painting, strip)[row] {
      bounds.left + 3 <= strip < bounds.right - 3 and row + 1 + max(depth, 3) <= bounds.half
    }
  }

  if not (margin <= strip < sheet_width - margin) { return }
  prove every row in 0..rows {
    if painting.depths[strip - margin][row] > 0 or painting.inks[strip - margin][row] == :opening {
      bounds.left + 3 <= strip < bounds.right - 3
        and row + 1 + max(painting.depths[strip - margin][row], 3) <= bounds.half
    }
  } by {
    cell = Cell { column: strip - margin, row }
    prove not is_painted(painting, cell) or reach_of(painting, cell) <= bounds.half
  }
}

// Above the floor, paper is never in front of the cell that's under it.
proof fn keeps_behind(staircase: Staircase, column: Column, slot: Int) {
  require staircase.shows(column) and 0 <= slot < sheet_length

  spec start = staircase.squares[slot].start
  claim start.height == 0
    or start.depth <= (if start.height <= rows { column[start.height - 1] } else { 0 })

  decreases slot

  if slot > 0 { keeps_behind(staircase, column, slot - 1) }
}

proof fn near_front_is_doorway(
  painting: Painting,
  size: CardSize,
  sheet: Sheet,
  bounds: Bounds,
  spot: Spot,
) {
  require sheet.shows(painting) and sheet.opens(painting) and bounds.fits(painting, size)
  require sheet.is_waste(spot.strip, spot.slot) and spot.slot < bounds.front() + margin
  claim margin <= spot.strip < sheet_width - margin
  claim painting.inks[spot.strip - margin][0] == :opening
  claim painting.depths[spot.strip - margin][0] == half_length - spot.slot

  has_room(painting, size, bounds, spot.strip)
}
