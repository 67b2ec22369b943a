// A context menu or a dialog can take a button's release, and the page may then hear nothing at all
// of it. So whatever is dragged asks at each move whether a button is still down.
import browser

// For a view that follows the pointer itself, as the grid and the preview do.
pub fn is_hovering(handle: EventHandle) -> Bool {
  browser.event_of(handle) is some(event) and has_no_button(event)
}

// For the frame round a part that doesn't ask, as extra/zoomable doesn't.
pub fn keep_out_hovering(frame: HTMLElement) {
  frame.on_pointermove(event => if has_no_button(event) { event.stop_propagation() }, capture: true)
}

fn has_no_button(event: browser.Event) -> Bool { event.as<MouseEvent>()?.buttons == 0 }
