const view = Camera2d { top_left: vec2(100, 50), size: vec2(160, 100) }
const flying = Booster { at: vec2(180, 100), height: 30, fuel: 1000, velocity: vec2(10, 0) }

// The window is 1,600 by 1,000 pixels.
fn pointer_at(uv: Vec2, id: Int = 1, time: F64 = 0.0, shown: Camera2d = view) -> Pointer {
  Pointer(id, uv, Spot { at: uv * vec2(1600, 1000), time }, shown)
}

fn Stick.tap(edit self, pointer: Pointer) {
  @press(pointer)
  _ = @release(pointer)
}

test "holding the pointer down flies low toward it, and letting go climbs over the same place" {
  var stick = Stick()
  stick.drag(pointer_at(vec2(0, 0)))
  expect stick.controls(flying, view) == Controls { target: flying.at, mode: :cruise }

  stick.press(pointer_at(vec2(0, 0)))
  stick.drag(pointer_at(vec2(0.25, 1)))
  expect stick.controls(flying, view) == Controls { target: vec2(140, 150), mode: :skim }

  _ = stick.release(pointer_at(vec2(0.25, 1)))
  expect stick.controls(flying, view) == Controls { target: vec2(140, 150), mode: :cruise }
}

test "a click chooses a place, which stays put when the view moves" {
  var stick = Stick()
  stick.tap(pointer_at(vec2(1, 0)))
  expect stick.controls(flying, view).target == vec2(260, 50)
  expect stick.controls(flying, Camera2d { ..view, top_left: vec2(0, 0) }).target == vec2(260, 50)
}

data Shot { east: u8, south: u8, zoom: u8 }

fn Shot.view(self) -> Camera2d {
  Camera2d {
    top_left: vec2(F32(@east) / 2, F32(@south) / 4),
    size: view.size * (1 - F32(@zoom) / 512),
  }
}

test "a click flies to where it went down, and a hold to where it's let go, however the view moves" (
  first: Shot,
  during: List<Shot>,
  later: List<Shot>,
  lasts: u8,
  roll: u8,
  is_steering: Bool,
) {
  // It lasts up to 510 ms, and goes up to 25 pixels.
  (time, pixels) = (F64(lasts) * 2, F32(roll / 10))
  (down, up) = (vec2(0.25, 0.5), vec2(0.25 + pixels / 1600, 0.5))
  var stick = Stick(), shown = first.view()
  if is_steering { stick.press_key("KeyD", :east) }
  stick.press(pointer_at(down, shown: shown))
  for shot in during {
    _ = stick.controls(flying, shown)
    shown = shot.view()
  }

  stick.drag(pointer_at(up, time: time, shown: shown))
  _ = stick.release(pointer_at(up, time: time, shown: shown))
  (aimed_in, uv) = if time <= 300 and pixels <= 15 { (first.view(), down) } else { (shown, up) }
  for shot in later {
    _ = stick.controls(flying, shown)
    shown = shot.view()
  }

  // There's one frame of coasting after the keys come up.
  stick.let_go()
  _ = stick.controls(flying, shown)
  expect stick.controls(flying, shown).target == aimed_in.top_left + uv * aimed_in.size
}

test "a press is let go alone only if no other is down, and not at all if it was broken off" {
  (thumb, other) = (pointer_at(vec2(0.5, 0.5)), pointer_at(vec2(0.5, 0.5), id: 2))
  var stick = Stick()
  for finger in [thumb, other] { stick.press(finger) }
  expect stick.release(other) == Lift { down: other.spot, is_click: true, is_alone: false }
  expect stick.release(thumb) == Lift { down: thumb.spot, is_click: true, is_alone: true }

  stick.press(thumb)
  stick.cancel(thumb.id)
  expect stick.release(thumb) is none
}

test "the target can't leave the moor" {
  var stick = Stick()
  stick.press(pointer_at(vec2(-5, 9)))
  expect stick.controls(flying, view).target == vec2(0, extent.y)
}

test "keys steer while they're held, and then the booster coasts" {
  var stick = Stick()
  for name in ["arrowup", "w", " "] {
    stick.press_key(name, key_named(name) else panic("it's a key"))
  }

  expect stick.controls(flying, view) == Controls { target: vec2(180, 70), mode: :skim }

  stick.let_go()
  expect stick.controls(flying, view) == Controls { target: vec2(188, 100), mode: :cruise }
}

test "a landing waits until the booster is nearly there, and can be called off" {
  var stick = Stick()
  stick.tap(pointer_at(vec2(1, 0)))
  stick.set_landing(true)
  nearly_there = Booster { ..flying, at: vec2(255, 50) }
  expect stick.controls(flying, view).mode == :cruise
  expect stick.controls(nearly_there, view).mode == :land

  stick.set_landing(false)
  expect stick.controls(nearly_there, view).mode == :cruise
}

test "an arrow goes on steering after the letter for the same way comes up" {
  var stick = Stick()
  for code in ["KeyW", "ArrowUp"] { stick.press_key(code, :north) }
  expect stick.release_key("KeyW")
  expect stick.controls(flying, view).target == vec2(180, 70)
}

type Finger = Int where 1 <= it <= 3
type KeyCap = w | arrowup | d | arrowright | s | space
type Move = touch(Finger, u8) | slide(Finger, u8) | lift(Finger) | down(KeyCap) | up(KeyCap)

test "whatever is held down counts, whatever else has come and gone" (moves: List<Move>) {
  var stick = Stick(), fingers = List<(Finger, u8)>(), caps = Set<KeyCap>()
  for move in moves {
    match move {
      :touch(finger, x) => {
        stick.press(pointer_at(vec2(F32(x) / 256, 0), id: finger))
        fingers = fingers.filter(it => it.0 != finger) + [(finger, x)]
      }
      :slide(finger, x) => {
        stick.drag(pointer_at(vec2(F32(x) / 256, 0), id: finger))
        fingers = fingers.map(it => if it.0 == finger { (finger, x) } else { it })
      }
      :lift(finger) => {
        _ = stick.release(pointer_at(vec2(0, 0), id: finger))
        fingers.retain(it => it.0 != finger)
      }
      :down(cap) => {
        stick.press_key(cap.name, key_named(cap.name) else :low)
        caps.add(cap)
      }
      :up(cap) => {
        expect stick.release_key(cap.name) == caps.has(cap)
        _ = caps.swap_remove(cap)
      }
    }

    // There's one frame of coasting after the keys come up.
    _ = stick.controls(flying, view)
    controls = stick.controls(flying, view)
    expect (controls.mode is :skim) == (caps.has(:space) or not fingers.is_empty())

    east = if caps.has(:d) or caps.has(:arrowright) { F32(1) } else { 0 }
    north = if caps.has(:w) or caps.has(:arrowup) { F32(1) } else { 0 }
    south = if caps.has(:s) { F32(1) } else { 0 }
    if vec2(east, south - north).normalize() is some(way) {
      expect controls.target == flying.at + way * 30
    } else if fingers.last() is some((_, x)) {
      expect controls.target == vec2(100 + F32(x) / 256 * 160, 50)
    }
  }
}
