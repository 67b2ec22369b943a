// The painting that's being worked on, and the tools in hand.
import extra/undo
import ./card/measures { CardSize }
import ./card/painting { Cell, Painting }
import ./card/plan { Plan }
import ./editing/examples { Example }
import ./editing/stroke { Paint, Stroke, Tool }
import ./pictures/drawing { Drawing }

pub var tool = Tool.brush
pub var paint = Paint.depth(4)
pub var is_mirrored = false
pub var size = CardSize.large

var finished = Example.cathedral.painting()
var history = undo.History<Painting>.new(200)
var stroke: Stroke? = none

pub live painting = if @stroke is some(stroke) { stroke.applied_to(@finished) } else { @finished }
pub live plan = Plan.of(@painting, @size)
pub live drawing = Drawing.of(@plan, @painting, @size)
pub live is_blank = @painting == Painting {}
pub live is_drawing = @stroke is not none
pub live can_undo = @history.can_undo()
pub live can_redo = @history.can_redo()

pub fn choose_tool(chosen: Tool) { @tool = chosen }
pub fn choose_paint(chosen: Paint) { @paint = chosen }
pub fn choose_size(chosen: CardSize) { @size = chosen }
pub fn toggle_mirror() { @is_mirrored = not @is_mirrored }

pub fn start_stroke(cell: Cell) { @stroke = Stroke(@tool, @paint, @is_mirrored, cell) }

pub fn continue_stroke(cell: Cell) {
  if edit @stroke is some(stroke) { stroke.move_to(cell) }
}

pub fn finish_stroke() { replace_painting(@painting) }
pub fn drop_stroke() { @stroke = none }

// It's one step for Undo, unless nothing changes.
pub fn replace_painting(take next: Painting) {
  drop_stroke()
  if next == @finished { return }
  @history.record(@finished)
  @finished = next
}

// In the middle of a stroke, that's the step to take back.
pub fn undo_step() {
  if @is_drawing { drop_stroke() } else { @history.undo(edit @finished) }
}

pub fn redo_step() {
  if not @is_drawing { @history.redo(edit @finished) }
}
