// The painting that's being worked on, and the tools in hand.
import storage
import extra/undo
import ./card/bounds { Bounds, whole_sheet }
import ./card/measures { CardSize }
import ./card/painting { Cell, Painting }
import ./card/plan { Plan }
import ./editing/code { decode, encode }
import ./editing/examples { Example }
import ./editing/stroke { Paint, Stroke, Tool }
import ./pictures/drawing { Drawing }

pub var tool = Tool.brush
pub var paint = Paint.depth(4)
pub var is_mirrored = false

// This area outlasts a crash. Undo would erase another tab's work, so the history ends when that
// tab saves.
live saved_painting =
  storage.slot("painting", "", area: :unsent, on.outside_change: @history.clear())

// Earlier versions of the page saved here. It's shown until there's something newer.
live older_painting = storage.slot("painting", "")
live saved_size = storage.slot("size", "")
live saved_fit = storage.slot("fit", false)
var history = undo.History<Painting>.new(200)
var stroke: Stroke? = none
var has_recovered = false

live saved_code = @saved_painting.found else @older_painting.value
live finished = decode(@saved_code) else Example.cathedral.painting()
pub live size = CardSize.from_name(@saved_size.value) else :large
pub live is_fitted = @saved_fit.value
pub live painting = if @stroke is some(stroke) { stroke.applied_to(@finished) } else { @finished }
pub live bounds = bounds_at(@size)
pub live plan = Plan.of(@painting, @size)
pub live refusal = @plan.refusal()
pub live unheld_cells = @plan.unheld_cells()
pub live drawing = Drawing.of(@plan, @painting, @size, @bounds)
pub live is_blank = @painting == Painting {}
pub live is_drawing = @stroke is not none
pub live can_undo = @history.can_undo()
pub live can_redo = @history.can_redo()

pub fn bounds_at(card_size: CardSize) -> Bounds {
  if @is_fitted { Bounds.fitting(@painting, card_size) } else { whole_sheet }
}

pub fn choose_tool(chosen: Tool) { @tool = chosen }
pub fn choose_paint(chosen: Paint) { @paint = chosen }
pub fn choose_size(chosen: CardSize) { @saved_size.set(chosen.name) }
pub fn choose_fit(chosen: Bool) { @saved_fit.set(chosen) }
pub fn toggle_mirror() { @is_mirrored = not @is_mirrored }

pub fn start_stroke(cell: Cell) { @stroke = Stroke(@tool, @paint, @is_mirrored, cell) }

pub fn continue_stroke(cell: Cell) {
  if edit @stroke is some(stroke) { stroke.move_to(cell) }
}

pub fn finish_stroke() { save_step(@painting) }
pub fn drop_stroke() { @stroke = none }

pub fn prop_up() { save_step(@painting.propped()) }
pub fn trim_back() { save_step(@painting.trimmed()) }
pub fn cut_under() { save_step(@painting.cut_under()) }
pub fn clear() { save_step(Painting {}) }

// app.stet says when this may be called.
pub fn replace_painting(next: Painting) { save_step(next) }

// After a crash, the latest painting comes back a moment after the page opens. Storage answers for
// a file only once that's done, which site/test/crash_link.mjs checks. Any answer will do.
task recover {
  _ = await Storage.get_file("painting")
  @has_recovered = true
}

pub fn wait_for_recovery() {
  if not @has_recovered { await until @has_recovered }
}

pub fn has_own_work() -> Bool {
  not @is_blank and not Example.all.any(example => example.painting() == @painting)
}

// It's one step for Undo, unless nothing changes.
fn save_step(next: Painting) {
  drop_stroke()
  if next == @finished { return }
  @history.record(@finished)
  @saved_painting.set(encode(next))
}

// In the middle of a stroke, that's the step to take back.
pub fn undo_step() {
  if @is_drawing { return drop_stroke() }
  var earlier = copy @finished
  if @history.undo(edit earlier) { @saved_painting.set(encode(earlier)) }
}

pub fn redo_step() {
  if @is_drawing { return }
  var later = copy @finished
  if @history.redo(edit later) { @saved_painting.set(encode(later)) }
}
