// Cuts the panels into faces that can be painted one over another, from the farthest to the
// nearest.
import ../card/bounds { Bounds }
import ../card/painting { Cell, Painting }
import ../card/panels { Panel, Plane }
import ../card/plan { Plan }
import ../card/sheet { Sheet, Spot }
import ./flat { cell_shown, ink_on, tiles_of }
import ./shadows { shadows_on }
import ./tiles { mosaic, outline_of_part }

// Each Text is a path on the flat card.
pub data Face {
  plane: Plane,
  // Walls have even layers, and the ledges between them have odd ones. The floor has none.
  layer: Int?,
  paper: Text,
  shadows: Text,
  edges: Text,
  ink: Text,
  overhangs: Text,
  unheld: Text,
  thin: Text,
}

pub fn faces_of(plan: Plan, painting: Painting, bounds: Bounds) -> List<Face> {
  (thin_spots, overhangs) = (plan.thin_spots(), Set.of(plan.overhangs))
  unheld = Set.of(plan.unheld_spots())
  var faces = List<Face>()
  for panel in plan.panels {
    kept = Panel { plane: panel.plane, spots: panel.spots.filter(spot => bounds.has(spot)) }
    whole = tiles_of(kept.spots, bounds)
    for layer, spots in slices_of(kept, plan.sheet) {
      tiles = tiles_of(spots, bounds)
      overhanging = spots.filter(spot => shows_any(plan.sheet, spot, overhangs))
      faces.push(Face {
        plane: panel.plane,
        layer,
        paper: mosaic(tiles),
        shadows: shadows_on(spots, plan.sheet, bounds),
        edges: outline_of_part(tiles, whole),
        ink: ink_on(spots, plan.sheet, painting, bounds),
        overhangs: mosaic(tiles_of(overhanging, bounds)),
        unheld: mosaic(tiles_of(spots.filter(spot => unheld.has(spot)), bounds)),
        thin: mosaic(tiles_of(spots.filter(spot => thin_spots.has(spot)), bounds)),
      })
    }
  }

  faces
}

fn shows_any(sheet: Sheet, spot: Spot, cells: Set<Cell>) -> Bool {
  cell_shown(sheet, spot) is some(cell) and cells.has(cell)
}

// A ledge can be in front of one wall and behind another, so it's sliced at each depth.
fn slices_of(panel: Panel, sheet: Sheet) -> Map<Int?, List<Spot>> {
  var slices = Map<Int?, List<Spot>>()
  for spot in panel.spots {
    layer: Int? = match panel.plane {
      :level(0) => none
      :level(_) => 2 * sheet.square(spot.strip, spot.slot).start.depth - 1
      :upright(depth) => 2 * depth
    }

    slices.get_or_insert(layer, []).push(spot)
  }

  slices
}

// The viewer is always above the floor. Once the back has leaned past them, the layers reverse.
pub fn farthest_first(faces: [Face], sees_inside: Bool) -> List<Face> {
  faces.sorted_by(face => {
    layer = face.layer else return (false, 0, 0)
    height = if face.plane is :level(ledge) { ledge } else { 0 }
    (true, if sees_inside { layer } else { -layer }, height)
  })
}
