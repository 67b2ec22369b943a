// The title, and the buttons that act on the whole painting.
import icons { Icon }
import widgets/menus
import widgets/toasts
import ../card/measures { columns, rows }
import ../editing/examples { Example }
import ../pictures/facade { openings_of, patches_of }
import ../pictures/tiles { area }
import ./consent { offer_painting }
import ./keys { Help }
import ./sharing { Sharing }

pub view Masthead() {
  <header class="masthead">
    <hgroup>
      <h1>"Pop-Up Card Painter"</h1>
      <p>"Paint a building in depths. Cut and fold it from a single sheet."</p>
    </hgroup>
    <div class="row">
      <menus.Menu>
        view label() { <Icon name={icons.castle}/>"Examples" }
        for example in Example.all {
          <menus.MenuItem on.click={open_example(example)}>
            <Thumbnail example={example}/>{example.label}
          </menus.MenuItem>
        }
      </menus.Menu>
      <Sharing/>
      <Help/>
    </div>
  </header>
}

action open_example(example: Example) {
  skip if running

  if await offer_painting(example.painting(), "Open the {example.label} example?") {
    toasts.show("{example.label} opened. Undo brings back what you had.")
  }
}

view Thumbnail(example: Example) {
  <svg class="thumbnail" viewBox="-1 -1 {columns + 2} {rows + 1}" aria-hidden="true">
    for i, patch in patches_of(example.painting()) key i {
      <path class="depth-{patch.depth}" d={patch.area}/>
    }
    <path class="depth-0" d={area(openings_of(example.painting()))}/>
  </svg>
}
