// Tells a click from a hold or a drag, and a double click from two clicks. A mouse and a thumb have
// the same limits. Distances here are in pixels, and times are in milliseconds.
import shading { Vec2, vec2 }

const click_time = 300.0
const click_distance: F32 = 15
const double_click_time = 500.0
const double_click_distance: F32 = 30

// Where a pointer was, and when.
pub data Spot { at: Vec2, time: F64 }

pub fn Spot.of(event: PointerEvent) -> Spot {
  Spot { at: vec2(F32(event.client_x), F32(event.client_y)), time: event.time_stamp }
}

// Whether a press that goes down at `next` could be the second half of one that went down here.
fn Spot.is_doubled_by(self, next: Spot) -> Bool {
  next.time - @time < double_click_time and (next.at - @at).length() <= double_click_distance
}

pub type Press { pub readonly down: Spot, has_strayed: Bool = false }

pub fn Press.new(down: Spot) -> Press { Press { down } }

pub fn Press.move_to(edit self, spot: Spot) {
  if not @is_near(spot) { @has_strayed = true }
}

pub fn Press.is_click(self, up: Spot) -> Bool {
  up.time - @down.time <= click_time and @is_near(up) and not @has_strayed
}

fn Press.is_near(self, spot: Spot) -> Bool { (spot.at - @down.at).length() <= click_distance }

// A press on the moor, as it's let go. It's alone if no other finger is still down there.
pub data Lift { down: Spot, is_click: Bool, is_alone: Bool }

// Which half of a double click a press could be. A `stray` is a second half that didn't fall on
// what the first did, which may have been a button that has gone, or the moor where a button has
// come. It does nothing.
pub type Half = first | second | stray

// All that's remembered of double clicks. Presses are paired twice, for two questions.
// - What may a press reach? That has to be settled as it goes down, before anyone knows whether
//   it's a click. So `press` pairs presses of any kind, anywhere on the page, and every one that's
//   soon and near enough belongs to the same `first_press`.
// - Does it order a landing? That can wait until it's let go, and a hold or a drag mustn't. So
//   `lift` pairs only clicks on the moor, two at a time.
pub type DoubleClicks {
  pub readonly half: Half = :first,
  first_press: Spot? = none,
  unpaired_click: Spot? = none,
  presses_in_flight: Size = 0,
}

pub fn DoubleClicks.new() -> DoubleClicks { DoubleClicks {} }

pub fn DoubleClicks.press(edit self, down: Spot, is_on_what_the_first_was: Bool) {
  if @first_press is some(first) and first.is_doubled_by(down) {
    @half = if is_on_what_the_first_was { :second } else { :stray }
  } else {
    @half = :first
    @first_press = down
  }
}

// The latest press was on the moor, with the booster already in the air.
pub fn DoubleClicks.count_press_in_flight(edit self) { @presses_in_flight += 1 }

// Returns whether that orders a landing. It takes two presses in flight, so a double click orders
// none if its first half began the flight.
pub fn DoubleClicks.lift(edit self, lift: Lift) -> Bool {
  earlier = @unpaired_click.take()
  if not (lift.is_click and lift.is_alone) { return false }
  if earlier is some(first) and first.is_doubled_by(lift.down) { return @presses_in_flight >= 2 }
  @unpaired_click = lift.down
  false
}

// A press that the browser has broken off isn't a click.
pub fn DoubleClicks.cancel(edit self) { @unpaired_click = none }

// No part of an order carries over into a new flight. The `first_press` does, since it may be what
// set that flight up.
pub fn DoubleClicks.start_flight(edit self) {
  @unpaired_click = none
  @presses_in_flight = 0
}
