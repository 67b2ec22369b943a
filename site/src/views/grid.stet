// The grid that's painted on.
import ../card/measures { columns, rows }
import ../card/painting { Cell }
import ../editing/stroke { mirrored }
import ../pictures/facade { cell_at, grid_lines, ink_of, patches_of, tiles_of }
import ../pictures/tiles { area, outline }
import ../studio

// The cell that the tool is over.
pub var cursor: Cell? = none

// Only the pointer that began a stroke can carry it on, so a stray finger does no harm.
var painting_pointer: Int? = none

live patches = patches_of(studio.painting)

fn cell_under(event: PointerEvent) -> Cell {
  cell_at(event.x / event.width, event.y / event.height)
}

fn press(event: PointerEvent) {
  if event.button != 0 or studio.is_drawing { return }
  @painting_pointer = event.id
  @cursor = cell_under(event)
  studio.start_stroke(cell_under(event))
}

fn move(event: PointerEvent) {
  if studio.is_drawing and @painting_pointer != event.id { return }
  cell = cell_under(event)
  if @cursor == cell { return }
  @cursor = cell
  studio.continue_stroke(cell)
}

fn release(event: PointerEvent, is_canceled: Bool) {
  if @painting_pointer != event.id { return }
  @painting_pointer = none
  if is_canceled { studio.drop_stroke() } else { studio.finish_stroke() }
}

pub view Grid() {
  <svg
    class="grid"
    viewBox="0 0 {columns} {rows}"
    role="img"
    aria-label="Painting grid"
    on.pointerdown={press(event)}
    on.pointermove={move(event)}
    on.pointerup={release(event, false)}
    on.pointercancel={release(event, true)}
    on.pointerleave={if not studio.is_drawing { @cursor = none }}
  >
    for i, patch in @patches key i {
      <path class="drop-shadow" d={patch.area} transform="translate(0.16 0.16)"/>
      <path class="patch depth-{patch.depth}" d={patch.area}/>
      <path class="patch-edge" d={patch.outline}/>
    }
    <path class="grid-lines" d={grid_lines}/>
    <path class="ink" d={ink_of(studio.painting)}/>
    for i, patch in @patches key i {
      (x, y) = patch.label_at else continue
      <text class="depth-{patch.depth}" x={F64(x) + 0.5} y={F64(y) + 0.7}>"{patch.depth}"</text>
    }
    <Marks/>
    if studio.is_mirrored {
      <path class="mirror-line" d="M{F64(columns) / 2.0} 0v{rows}"/>
    }
    if @cursor is some(cell) {
      <path class="cursor" d={outline(tiles_of([cell]))}/>
      if studio.is_mirrored {
        <path class="cursor twin" d={outline(tiles_of([mirrored(cell)]))}/>
      }
    }
  </svg>
}

// The two kinds are hatched in different directions, so they don't rely on color alone.
view Marks() {
  live overhangs = tiles_of(studio.plan.overhangs)
  live thin_cells = tiles_of(studio.plan.thin_cells())

  <defs>
    <pattern
      id="overhang-hatch"
      width="0.35"
      height="1"
      patternUnits="userSpaceOnUse"
      patternTransform="rotate(45)"
    >
      <rect class="overhang-hatch" width="0.22" height="1"/>
    </pattern>
    <pattern
      id="thin-hatch"
      width="0.35"
      height="1"
      patternUnits="userSpaceOnUse"
      patternTransform="rotate(-45)"
    >
      <rect class="thin-hatch" width="0.14" height="1"/>
    </pattern>
  </defs>
  <path class="thin" d={area(@thin_cells)}/>
  <path class="thin-edge" d={outline(@thin_cells)}/>
  <path class="overhang" d={area(@overhangs)}/>
  <path class="overhang-edge" d={outline(@overhangs)}/>
}
