// How far a person has pulled the camera back, from -1 for a close-up to 1 for the whole moor.
import ./session

// Zooming while a flight waits doesn't carry over into it. Zooming in flight lasts into the next.
var while_waiting: F32 = 1
var in_flight: F32 = 0

pub live pull_back = if session.is_waiting { @while_waiting } else { @in_flight }

pub fn start_afresh() { @while_waiting = 1 }

pub fn toggle_overview() {
  set_pull_back(if @pull_back > 0.5 { 0 } else { 1 })
}

// It's four steps in to a close-up, and four out to the whole moor.
pub fn step_out(steps: F32) { set_pull_back((@pull_back + steps / 4).clamp(-1, 1)) }

pub fn turn_wheel(wheel: PointerEvent) { step_out(F32(wheel.dy) / 175) }

fn set_pull_back(amount: F32) {
  if session.is_waiting { @while_waiting = amount } else { @in_flight = amount }
}
