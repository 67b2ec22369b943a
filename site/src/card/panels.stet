// Joins matching neighbors into panels, which are the flat pieces between the cuts and folds.
import ./measures { sheet_length, sheet_width }
import ./regions { number_regions }
import ./sheet { Sheet, Spot }
import ./staircase { Square }

pub type Plane = upright(depth: Int) | level(height: Int)

pub fn plane_of(square: Square) -> Plane {
  match square.facing {
    :upright => :upright(square.start.depth)
    :level => :level(square.start.height)
  }
}

pub data Panel { plane: Plane, spots: List<Spot> }

// The floor comes first.
pub fn panels_of(sheet: Sheet) -> List<Panel> {
  planes = List.filled_by(sheet_width * sheet_length, at => {
    plane_of(sheet.square(at % sheet_width, at / sheet_width))
  })

  var panels = Map<Int, Panel>()
  for at, number in number_regions(planes, sheet_width) {
    edit panel = panels.get_or_insert(number, Panel { plane: planes[at], spots: [] })
    panel.spots.push(Spot { strip: at % sheet_width, slot: at / sheet_width })
  }

  panels.values()
}
