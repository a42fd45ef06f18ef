// Keeps each press to what it was meant for.
import browser
import ./presses { Spot }

// A `stray` is a second half that didn't fall on what the first did, which may have been a button
// that has gone, or the moor where a button has come. It does nothing.
pub type Half = first | second | stray

// Which half of a double click the latest press could be, and what it went down on.
pub var half = Half.first
var pressed: Element? = none

var first_half: (Spot, Element?)? = none

// Nothing can be clicked unless its press is heard here. A dialog keeps its presses from the rest
// of the page, so each one has to call this.
pub fn hear(event: PointerEvent) {
  if event.button != 0 { return }
  @pressed = control_under(browser.event_of(event.handle))
  if @first_half is some((spot, control)) and spot.is_doubled_by(Spot.of(event)) {
    @half = if are_same(control, @pressed) { :second } else { :stray }
  } else {
    (@half, @first_half) = (:first, (Spot.of(event), @pressed))
  }
}

// A browser aims a tap's click at whatever is under the finger when it's lifted. This stops one
// that has missed before any handler hears it. A click that's made with a key has no `detail`.
pub fn watch_clicks(page: HTMLElement) {
  page.on_click(click => {
    if click.detail > 0 and (@half is :stray or not are_same(@pressed, control_under(click))) {
      click.stop_propagation()
      click.prevent_default()
    }
  }, capture: true)
}

fn control_under(event: Event?) -> Element? {
  event?.target?.as<Element>()?.closest("button:enabled, dialog, canvas")
}

fn are_same(one: Element?, other: Element?) -> Bool { one?.is_same_node(other) == true }
