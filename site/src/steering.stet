// What a person's keys, pointers and orders do to the flight. It's kept here until the next frame.
import shading { vec2 }
import ./flight { Flight }
import ./frames
import ./noises
import ./presses { Lift, Spot }
import ./rules/booster { Controls }
import ./session
import ./stick { Pointer, Stick, key_named }

var stick = Stick()
var wants_siren = false
var wants_gate_shut = false

pub live is_landing = @stick.is_landing

pub fn start_afresh() {
  @stick = Stick()
  @wants_gate_shut = false
}

pub fn let_go() { @stick.let_go() }

pub fn pass_on_requests(edit flight: Flight) {
  if replace(edit @wants_siren, false) { flight.sound_siren() }
  if replace(edit @wants_gate_shut, false) { flight.shut_gate() }
}

// There are none while mission control is flying.
pub fn controls_for(flight: Flight) -> Controls? {
  if session.pilot is :mission_control { return none }
  @stick.controls(flight.mission.booster, flight.view())
}

fn pointer_of(event: PointerEvent) -> Pointer {
  uv = vec2(F32(event.x / max(event.width, 1.0)), F32(event.y / max(event.height, 1.0)))
  Pointer(event.id, uv, Spot.of(event), frames.shown)
}

pub fn press(event: PointerEvent) {
  session.touch_controls()
  if session.has_controls { @stick.press(pointer_of(event)) }
}

pub fn drag(event: PointerEvent) { @stick.drag(pointer_of(event)) }

pub fn release(event: PointerEvent) -> Lift? { @stick.release(pointer_of(event)) }

pub fn cancel(event: PointerEvent) { @stick.cancel(event.id) }

pub fn press_key(event: KeyEvent) {
  key = key_named(event.key.lower_ascii()) else return
  if event.ctrl or event.meta or event.alt { return }

  // When there's nothing to fly, Space goes back to pressing buttons, unless it was down already.
  if key is :low and session.stage is :unseen | :over {
    if event.repeat { event.prevent_default() }
    return
  }

  // A key that was down before a flight was set up doesn't begin it.
  if not (event.repeat and session.is_waiting) { session.touch_controls() }
  if session.has_controls { @stick.press_key(event.code, key) }
  event.prevent_default()
}

pub fn release_key(event: KeyEvent) {
  if @stick.release_key(event.code) { event.prevent_default() }
}

pub fn sound_siren() {
  @wants_siren = true
  noises.siren()
}

// An order to land is only for a booster that's already in the air.
pub fn set_landing(is_landing: Bool) {
  if not session.is_waiting { session.touch_controls() }
  if session.stage is :flying { @stick.set_landing(is_landing) }
}

// Unlike an order to land, this sets up no new flight once mission control's is over.
pub fn ask_to_shut_gate() {
  if session.stage is not :flying { return }
  session.take_over()
  @wants_gate_shut = true
}

// A key that's let go in another window is never reported.
task let_go_on_blur {
  loop {
    await Window.wait_for(["blur"])
    let_go()
  }
}
