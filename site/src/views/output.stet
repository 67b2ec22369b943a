// The card that the painting makes.
import ../card/measures { CardSize, half_length, sheet_width }
import ../studio
import ./preview { Preview }

pub view Output() {
  <section class="output" aria-label="Card">
    <div class="stage"><Preview/></div>
    <footer>
      <SizePicker/>
    </footer>
  </section>
}

view SizePicker() {
  <select aria-label="Card size" value={studio.size} on.change={studio.choose_size(value)}>
    for size in CardSize.all {
      <option value={size.name}>
        "{size.label}, {sheet_width * size.square_mm} × {half_length * size.square_mm} mm"
      </option>
    }
  </select>
}
