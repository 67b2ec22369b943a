// A context menu or a dialog can take a button's release, and the page may then hear nothing at all
// of it. So whatever is dragged asks at each move whether a button is still down.
import browser

pub fn is_hovering(handle: EventHandle) -> Bool {
  browser.event_of(handle)?.as<MouseEvent>()?.buttons == 0
}
