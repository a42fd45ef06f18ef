// Hears every press before the rest of the page does, and keeps it to what it was meant for.
import browser

// What the latest press went down on.
var pressed: Element? = none

pub fn watch() {
  window.on_pointerdown(event => @pressed = control_under(event), capture: true)
  window.on_click(event => check_click(event), capture: true)
}

fn control_under(event: Event) -> Element? {
  event.target?.as<Element>()?.closest("button:enabled, dialog, canvas")
}

fn are_same(one: Element?, other: Element?) -> Bool { one?.is_same_node(other) == true }

// A browser aims a tap's click at whatever is under the finger when it's lifted. A click that's
// made with a key has no `detail`.
fn check_click(event: browser.PointerEvent) {
  if event.detail > 0 and not are_same(@pressed, control_under(event)) { turn_away(event) }
}

fn turn_away(event: Event) {
  event.stop_propagation()
  event.prevent_default()
}
