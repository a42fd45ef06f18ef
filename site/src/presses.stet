// Tells a click from a hold or a drag, and a double click from two clicks. A mouse and a thumb have
// the same limits. Distances here are in pixels, and times are in milliseconds.
import shading { Vec2, vec2 }

const click_time = 300.0
const click_distance: F32 = 15
const double_click_time = 500.0
const double_click_distance: F32 = 30

// Where a pointer was, and when.
pub data Spot { at: Vec2, time: F64 }

pub fn Spot.of(event: PointerEvent) -> Spot {
  Spot { at: vec2(F32(event.client_x), F32(event.client_y)), time: event.time_stamp }
}

// Whether a press that goes down at `next` could be the second half of one that went down here.
pub fn Spot.is_doubled_by(self, next: Spot) -> Bool {
  next.time - @time < double_click_time and (next.at - @at).length() <= double_click_distance
}

pub type Press { pub readonly down: Spot, has_strayed: Bool = false }

pub fn Press.new(down: Spot) -> Press { Press { down } }

pub fn Press.move_to(edit self, spot: Spot) {
  if not @is_near(spot) { @has_strayed = true }
}

pub fn Press.is_click(self, up: Spot) -> Bool {
  up.time - @down.time <= click_time and @is_near(up) and not @has_strayed
}

fn Press.is_near(self, spot: Spot) -> Bool { (spot.at - @down.at).length() <= click_distance }
