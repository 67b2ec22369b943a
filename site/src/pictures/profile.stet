// A column seen from the side, as it was painted, whether or not the sheet is long enough for it.
import ../card/column { Column }
import ../card/measures { half_length, rows }
import ../card/staircase { Point }

// An underside is the bottom of an overhang.
pub type Kind = level | upright | underside

// `offset` is how much paper comes before it.
pub data Stretch { kind: Kind, from: Point, to: Point, offset: Int }

pub fn Stretch.length(self) -> Int { @to.height - @from.height + (@to.depth - @from.depth).abs() }

// From the card's front edge to its top edge.
pub fn profile_of(column: Column) -> List<Stretch> {
  var stretches = List<Stretch>(), from = Point { height: 0, depth: half_length }, offset = 0
  for to in corners_of(column) {
    stretch = Stretch { kind: kind_between(from, to), from, to, offset }
    if stretch.length() > 0 { stretches.push(stretch) }
    offset += stretch.length()
    from = to
  }

  stretches
}

fn corners_of(column: Column) -> List<Point> {
  var corners = List<Point>(), depth = half_length
  for height in 0..=rows {
    next = if height < rows { column[height] } else { 0 }
    if next != depth {
      corners.extend([Point { height, depth }, Point { height, depth: next }])
    }

    depth = next
  }

  corners + [Point { height: half_length, depth: 0 }]
}

fn kind_between(from: Point, to: Point) -> Kind {
  if to.depth == from.depth {
    :upright
  } else if to.depth < from.depth {
    :level
  } else {
    :underside
  }
}
