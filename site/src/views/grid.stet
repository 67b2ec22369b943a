// The grid that's painted on.
import page
import ../card/measures { columns, rows }
import ../card/painting { Cell }
import ../editing/stroke { mirrored }
import ../pictures/facade { cell_at, grid_lines, ink_of, openings_of, patches_of, tiles_of }
import ../pictures/tiles { area, outline }
import ../studio
import ./pointer { is_hovering }

type Hand = pointer(id: Int) | keyboard

// The cell that the tool is over, or was over last.
pub var cursor = Cell { column: columns / 2, row: 0 }
var shows_cursor = false

// Only what began a stroke can carry it on, so a stray finger does no harm.
var drawing_hand: Hand? = none

// If a page that's scrolled to its end got shorter, as it does when a warning goes, the grid would
// slide under the pointer. So <main> keeps its height until the stroke is over.
var height_at_press = 0.0
pub live held_height = if studio.is_drawing { @height_at_press } else { 0.0 }

live patches = patches_of(studio.painting)

fn cell_under(event: PointerEvent) -> Cell {
  cell_at(event.x / event.width, event.y / event.height)
}

fn press(hand: Hand, cell: Cell) {
  if studio.is_drawing { return }
  move(hand, cell)
  @drawing_hand = hand
  @height_at_press = page.rect("main")?.height else panic("the grid is always in <main>")
  studio.start_stroke(cell)
}

fn move(hand: Hand, cell: Cell) {
  if studio.is_drawing and @drawing_hand != hand { return }
  @shows_cursor = true
  if @cursor == cell { return }
  @cursor = cell
  studio.continue_stroke(cell)
}

fn release(hand: Hand, is_canceled: Bool = false) {
  if @drawing_hand != hand { return }
  @drawing_hand = none
  if is_canceled { studio.drop_stroke() } else { studio.finish_stroke() }
}

table step_for(key: Str) -> (Int, Int)? {
  "ArrowLeft"  => (-1, 0)
  "ArrowRight" => (1, 0)
  "ArrowUp"    => (0, 1)
  "ArrowDown"  => (0, -1)
  else         => none
}

fn press_key(event: KeyEvent) {
  if event.ctrl or event.alt or event.meta { return }
  if step_for(event.key) is some((right, up)) {
    event.prevent_default()
    move(:keyboard, @cursor.moved(right, up) else @cursor)
  } else if event.key == " " {
    event.prevent_default()
    if not event.repeat { press(:keyboard, @cursor) }
  }
}

pub view Grid() {
  <svg
    class="grid"
    viewBox="0 0 {columns} {rows}"
    role="application"
    aria-label="Painting grid. The arrow keys move, and Space paints."
    tabindex="0"
    on.pointerdown={if event.button == 0 { press(:pointer(event.id), cell_under(event)) }}
    on.pointermove={
      if is_hovering(event.handle) { release(:pointer(event.id)) }
      move(:pointer(event.id), cell_under(event))
    }
    on.pointerup={release(:pointer(event.id))}
    on.pointercancel={release(:pointer(event.id), is_canceled: true)}
    // This may come in place of a release that something else has taken.
    on.lostpointercapture={release(:pointer(event.id))}
    on.pointerleave={@shows_cursor = false}
    on.keydown={press_key(event)}
    on.keyup={if event.key == " " { release(:keyboard) }}
    on.focus={@shows_cursor = true}
    on.blur={
      release(:keyboard)
      @shows_cursor = false
    }
  >
    for i, patch in @patches key i {
      <path class="drop-shadow" d={patch.area} transform="translate(0.16 0.16)"/>
      <path class="patch depth-{patch.depth}" d={patch.area}/>
      <path class="patch-edge" d={patch.outline}/>
    }
    <path class="grid-lines" d={grid_lines}/>
    <path class="ink" d={ink_of(studio.painting)}/>
    <Openings/>
    <Marks/>
    for i, patch in @patches key i {
      (x, y) = patch.label_at else continue
      <text class="depth-{patch.depth}" x={F64(x) + 0.5} y={F64(y) + 0.7}>"{patch.depth}"</text>
    }
    if studio.is_mirrored {
      <path class="mirror-line" d="M{F64(columns) / 2.0} 0v{rows}"/>
    }
    if @shows_cursor {
      <path class="cursor" d={outline(tiles_of([@cursor]))}/>
      if studio.is_mirrored {
        <path class="cursor twin" d={outline(tiles_of([mirrored(@cursor)]))}/>
      }
    }
  </svg>
  <p class="whereabouts sr-only" aria-live="polite">
    "Column {@cursor.column + 1}, row {@cursor.row + 1}, depth {studio.painting.depth(@cursor)}"
    if studio.painting.is_open(@cursor) { ", cut out" }
    if studio.plan.overhangs.has(@cursor) { ", overhanging" }
    if studio.unheld_cells.has(@cursor) { ", not held" }
  </p>
}

// Each is crossed out, so that the color of its depth still shows.
view Openings() {
  live openings = openings_of(studio.painting)

  <defs>
    <pattern id="opening-cross" width="1" height="1" patternUnits="userSpaceOnUse">
      <path class="cross-rim" d="M0 0l1 1M1 0l-1 1"/>
      <path class="cross" d="M0 0l1 1M1 0l-1 1"/>
    </pattern>
  </defs>
  <path class="opening" d={area(@openings)}/>
  <path class="opening-rim" d={outline(@openings)}/>
  <path class="opening-edge" d={outline(@openings)}/>
}

// Each kind has its own pattern, so they don't rely on color alone.
view Marks() {
  live overhangs = tiles_of(studio.plan.overhangs)
  live unheld_cells = tiles_of(studio.unheld_cells)
  live thin_cells = tiles_of(studio.plan.thin_cells())

  <defs>
    <pattern
      id="overhang-hatch"
      width="0.35"
      height="1"
      patternUnits="userSpaceOnUse"
      patternTransform="rotate(45)"
    >
      <rect class="overhang-hatch" width="0.22" height="1"/>
    </pattern>
    <pattern
      id="thin-hatch"
      width="0.35"
      height="1"
      patternUnits="userSpaceOnUse"
      patternTransform="rotate(-45)"
    >
      <rect class="thin-hatch" width="0.14" height="1"/>
    </pattern>
    <pattern id="unheld-dots" width="0.5" height="0.5" patternUnits="userSpaceOnUse">
      <circle class="unheld-dots" cx="0.25" cy="0.25" r="0.17"/>
    </pattern>
  </defs>
  <path class="thin" d={area(@thin_cells)}/>
  <path class="thin-edge" d={outline(@thin_cells)}/>
  <path class="unheld" d={area(@unheld_cells)}/>
  <path class="unheld-edge" d={outline(@unheld_cells)}/>
  <path class="overhang" d={area(@overhangs)}/>
  <path class="overhang-edge" d={outline(@overhangs)}/>
}
