// The keyboard shortcuts, and the help that lists them.
import icons { Icon }
import widgets/dialog
import widgets/shortcuts { Command }
import ../card/measures { Depth, max_depth }
import ../editing/stroke { Paint, Tool }
import ../studio

type Action = tool(Tool) | paint(Paint) | mirror | undo | redo | help

const listed: List<Command<Action>> = [
  Command { id: :tool(:brush), label: "Brush", keys: "b" },
  Command { id: :tool(:block), label: "Block", keys: "k" },
  Command { id: :tool(:fill), label: "Fill", keys: "f" },
  Command { id: :mirror, label: "Mirror", keys: "m" },
  Command { id: :paint(:ink(:window)), label: "Window", keys: "w" },
  Command { id: :paint(:ink(:arch)), label: "Arch", keys: "a" },
  Command { id: :paint(:ink(:round)), label: "Round window", keys: "r" },
  Command { id: :paint(:ink(:opening)), label: "Cut out", keys: "c" },
  Command { id: :paint(:ink(:blank)), label: "Remove ink", keys: "x" },
  Command { id: :undo, label: "Undo", keys: "mod+z" },
  Command { id: :redo, label: "Redo", keys: "mod+shift+z" },
]

const unlisted: List<Command<Action>> = [
  Command { id: :redo, label: "Redo", keys: "mod+y" },
  Command { id: :help, label: "Help", keys: "?" },
]

const commands = listed + unlisted + List.filled_by(max_depth + 1, n => depth_command(Depth(n)))

fn depth_command(depth: Depth) -> Command<Action> {
  Command { id: :paint(:depth(depth)), label: "Depth {depth}", keys: shortcuts.Keys("{depth}") }
}

var listener = shortcuts.Listener()
var shows_help = false

pub fn press_key(event: KeyEvent) {
  if event.key == "Escape" { studio.drop_stroke() }
  chosen = @listener.press(event, commands) else return
  match chosen {
    :tool(tool) => studio.choose_tool(tool)
    :paint(paint) => studio.choose_paint(paint)
    :mirror => studio.toggle_mirror()
    :undo => studio.undo_step()
    :redo => studio.redo_step()
    :help => @shows_help = true
  }
}

pub view Help() {
  <button on.click={@shows_help = true}><Icon name={icons.circle_question_mark}/>"Help"</button>
  if @shows_help {
    <dialog.Dialog class="help" aria-label="How it works" on.close={@shows_help = false}>
      // Otherwise the focus goes to the button, and scrolls the start out of a short window.
      <h2 tabindex="-1" autofocus>"How it works"</h2>
      <p>
        "Each column of your painting becomes a strip of the sheet, folded into a staircase. A "
        "strip has just enough paper to step back as it climbs, so no cell can stand out farther "
        "than those below it. For a door or a window, use ink to print it, or Cut out to open it."
      </p>
      <h3>"Openings"</h3>
      <p>
        "An opening keeps its depth, so paint the wall first and then cut it. Remove ink closes "
        "it. Leave every piece of paper with folds that lead down to the floor and up to the back, "
        "and that aren't all on one line, or it isn't held. If you've left a gap under a lintel, "
        "Cut under them makes it an opening."
      </p>
      <h3>"The card's size"</h3>
      <p>
        "Fit to building trims the card to three squares beside and above what you've painted. A "
        "deep building gets a taller card, which hides it when it's shut. The building stays the "
        "same size."
      </p>
      <h3>"Keys"</h3>
      <p>
        "0 to {max_depth} choose a depth. On the grid, the arrows move and Space paints. "
        "Hold Space while you move to drag, and press Escape to cancel a stroke."
      </p>
      <shortcuts.Sheet commands={listed}/>
      <footer><button class="primary" on.click={@shows_help = false}>"Got it"</button></footer>
    </dialog.Dialog>
  }
}
