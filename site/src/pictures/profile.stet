// A column seen from the side, as it was painted, whether or not the sheet is long enough for it.
import ../card/column { Column }
import ../card/measures { rows }
import ../card/staircase { Point }

// An underside is the bottom of an overhang, and waste is what's cut out for an opening.
pub type Kind = level | upright | underside | waste

// `offset` is how much paper comes before it.
pub data Stretch { kind: Kind, from: Point, to: Point, offset: Int }

pub fn Stretch.length(self) -> Int { @to.height - @from.height + (@to.depth - @from.depth).abs() }

// From the card's front edge to its top edge, each of which is `half` from the spine.
pub fn profile_of(column: Column, openings: [Bool; rows], half: Int) -> List<Stretch> {
  var stretches = List<Stretch>(), from = Point { height: 0, depth: half }, offset = 0
  for to in corners_of(column, openings, half) {
    stretch = Stretch { kind: kind_between(from, to, openings), from, to, offset }
    if stretch.length() > 0 { stretches.push(stretch) }
    offset += stretch.length()
    from = to
  }

  stretches
}

// The ends of an opening count as corners.
fn corners_of(column: Column, openings: [Bool; rows], half: Int) -> List<Point> {
  var corners = List<Point>(), depth = half
  for height in 0..=rows {
    next = if height < rows { column[height] } else { 0 }
    if next != depth or is_open(openings, height) != is_open(openings, height - 1) {
      corners.extend([Point { height, depth }, Point { height, depth: next }])
    }

    depth = next
  }

  corners + [Point { height: half, depth: 0 }]
}

fn is_open(openings: [Bool; rows], height: Int) -> Bool { 0 <= height < rows and openings[height] }

fn kind_between(from: Point, to: Point, openings: [Bool; rows]) -> Kind {
  if to.depth == from.depth {
    if is_open(openings, from.height) { :waste } else { :upright }
  } else if to.depth < from.depth {
    :level
  } else {
    :underside
  }
}
