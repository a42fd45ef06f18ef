// Hears every press, and keeps it to what it was meant for. presses.stet has the rules.
import browser
import ./presses { DoubleClicks, Spot }
import ./session
import ./steering

var double_clicks = DoubleClicks()

// What the latest press went down on, and what the latest first half did.
var pressed: Element? = none
var first_pressed: Element? = none

pub fn start_afresh() { @double_clicks.start_flight() }

// Nothing can be clicked unless its press is heard here.
pub fn hear(event: PointerEvent) {
  if event.button != 0 { return }
  @pressed = control_under(browser.event_of(event.handle))
  @double_clicks.press(Spot.of(event), are_same(@first_pressed, @pressed))
  if @double_clicks.half is :first { @first_pressed = @pressed }
}

pub fn press_moor(event: PointerEvent) {
  hear(event)
  if event.button != 0 or @double_clicks.half is :stray { return }

  // A double click on the moor that sets a flight up doesn't also begin it.
  if session.is_waiting and @double_clicks.half is :second { return }
  if session.stage is :flying { @double_clicks.count_press_in_flight() }
  steering.press(event)
}

pub fn release_moor(event: PointerEvent) {
  lift = steering.release(event) else return
  if @double_clicks.lift(lift) { steering.set_landing(true) }
}

pub fn cancel_on_moor(event: PointerEvent) {
  @double_clicks.cancel()
  steering.cancel(event)
}

// A browser aims a tap's click at whatever is under the finger when it's lifted. This stops one
// that has missed before any handler hears it. A click that's made with a key has no `detail`.
pub fn watch_clicks(page: HTMLElement) {
  page.on_click(click => {
    has_missed = @double_clicks.half is :stray or not are_same(@pressed, control_under(click))
    if click.detail > 0 and has_missed {
      click.stop_propagation()
      click.prevent_default()
    }
  }, capture: true)
}

fn control_under(event: Event?) -> Element? {
  event?.target?.as<Element>()?.closest("button:enabled, dialog, canvas")
}

fn are_same(one: Element?, other: Element?) -> Bool { one?.is_same_node(other) == true }
