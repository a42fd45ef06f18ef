const view = Camera2d { top_left: vec2(100, 50), size: vec2(160, 100) }
const flying = Booster { at: vec2(180, 100), height: 30, fuel: 1000, velocity: vec2(10, 0) }

test "holding the pointer down flies low toward it, and letting go climbs over the same place" {
  var stick = Stick()
  stick.drag(vec2(0, 0))
  expect stick.controls(flying, view) == Controls { target: flying.at, mode: :cruise }

  stick.press(vec2(0, 0))
  stick.drag(vec2(0.25, 1))
  expect stick.controls(flying, view) == Controls { target: vec2(140, 150), mode: :skim }

  stick.release()
  expect stick.controls(flying, view) == Controls { target: vec2(140, 150), mode: :cruise }
}

test "a click chooses a place, which stays put when the view moves" {
  var stick = Stick()
  stick.press(vec2(1, 0))
  stick.release()
  expect stick.controls(flying, view).target == vec2(260, 50)
  expect stick.controls(flying, Camera2d { ..view, top_left: vec2(0, 0) }).target == vec2(260, 50)
}

test "the target can't leave the moor" {
  var stick = Stick()
  stick.press(vec2(-5, 9))
  expect stick.controls(flying, view).target == vec2(0, extent.y)
}

test "keys steer while they're held, and then the booster coasts" {
  var stick = Stick()
  for name in ["arrowup", "w", " "] {
    stick.set_key(key_named(name) else panic("it's a key"), true)
  }

  expect stick.controls(flying, view) == Controls { target: vec2(180, 70), mode: :skim }

  stick.let_go()
  expect stick.controls(flying, view) == Controls { target: vec2(188, 100), mode: :cruise }
}

test "a landing waits until the booster is nearly there, and can be called off" {
  var stick = Stick()
  stick.press(vec2(1, 0))
  stick.release()
  stick.set_landing(true)
  nearly_there = Booster { ..flying, at: vec2(255, 50) }
  expect stick.controls(flying, view).mode == :cruise
  expect stick.controls(nearly_there, view).mode == :land

  stick.set_landing(false)
  expect stick.controls(nearly_there, view).mode == :cruise
}

test "an arrow goes on steering after the letter for the same way comes up" {
  var stick = Stick()
  for (name, is_down) in [("w", true), ("arrowup", true), ("w", false)] {
    stick.set_key(key_named(name) else panic("it's a key"), is_down)
  }

  expect stick.controls(flying, view).target == vec2(180, 70)
}
