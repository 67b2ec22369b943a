// The card that the painting makes, and the ways to take it away.
import browser
import icons { Icon }
import widgets/tabs
import ../card/measures { CardSize }
import ../studio
import ./preview { Preview }
import ./template { TemplatePanel }

table Side | label: Str {
  preview  | "Preview"
  template | "Template"
}

fn download() {
  drawing = studio.drawing else return
  Files.download(File([drawing.svg_file()], "pop-up-card.svg", type: "image/svg+xml"))
}

pub view Output() {
  var side = Side.preview

  <section class="output" aria-label="Card">
    <tabs.Tabs
      id="card"
      class="sides"
      aria-label="Card"
      items={Side.all}
      selected={@side}
      on.select={@side = value}
    >
      view label(each) { {each.label} }
    </tabs.Tabs>
    <tabs.Panel id="card" class="stage stage-{@side.name}">
      match @side {
        :preview => <Preview/>
        :template => <TemplatePanel/>
      }
    </tabs.Panel>
    <footer>
      <div class="measures">
        <SizePicker/>
        <FitSwitch/>
      </div>
      <div class="exports">
        <button disabled={studio.drawing is none} on.click={download()}>
          <Icon name={icons.download}/>"Download SVG"
        </button>
        <button class="primary" disabled={studio.drawing is none} on.click={Window.print()}>
          <Icon name={icons.printer}/>"Print template"
        </button>
      </div>
    </footer>
  </section>
}

view SizePicker() {
  <select aria-label="Card size" value={studio.size} on.change={studio.choose_size(value)}>
    for size in CardSize.all {
      bounds = studio.bounds_at(size)
      <option value={size.name}>
        "{size.label}, {bounds.width() * size.square_mm} × {bounds.half * size.square_mm} mm shut"
      </option>
    }
  </select>
}

view FitSwitch() {
  <label>
    <input
      type="checkbox"
      role="switch"
      checked={studio.is_fitted}
      on.change={studio.choose_fit(checked)}
    />
    "Fit to building"
  </label>
}
