// Turns what a person does with a pointer or the keys into the booster's controls.
import shading { Camera2d, Vec2, vec2 }
import ./rules/booster { Booster, Controls, Mode }
import ./rules/lattice { extent }

// A booster that's been told to land flies on until it's this near to its target.
const drop_distance: F32 = 10

pub table Key | push: Vec2 {
  north       | vec2(0, -1)
  south       | vec2(0, 1)
  west        | vec2(-1, 0)
  east        | vec2(1, 0)
  low         | vec2(0, 0)
}

pub table key_named(name: Str) -> Key? {
  "arrowup" or "w"    => :north
  "arrowdown" or "s"  => :south
  "arrowleft" or "a"  => :west
  "arrowright" or "d" => :east
  " "                 => :low
  else                => none
}

// `pointer` runs from (0, 0) to (1, 1) across the window. It's kept until it has been read, so even
// a click between two frames counts.
pub type Stick {
  target: Vec2? = none,
  pointer: Vec2? = none,
  is_pressed: Bool = false,
  held: List<Key> = [],
  was_pushed: Bool = false,
  pub readonly is_landing: Bool = false,
}

pub fn Stick.new() -> Stick { Stick {} }

pub fn Stick.press(edit self, _id: Int, uv: Vec2) { (@pointer, @is_pressed) = (uv, true) }

pub fn Stick.drag(edit self, _id: Int, uv: Vec2) {
  if @is_pressed { @pointer = uv }
}

pub fn Stick.release(edit self, _id: Int) { @is_pressed = false }

pub fn Stick.set_key(edit self, _code: Str, key: Key, is_down: Bool) {
  @held.retain(other => other != key)
  if is_down { @held.push(key) }
}

pub fn Stick.let_go(edit self) { (@is_pressed, @held) = (false, []) }

pub fn Stick.set_landing(edit self, is_landing: Bool) { @is_landing = is_landing }

pub fn Stick.controls(edit self, booster: Booster, view: Camera2d) -> Controls {
  target = @aim(booster, view).max(Vec2.zero()).min(extent)
  @target = target
  Controls { target, mode: @mode((target - booster.at).length()) }
}

fn Stick.aim(edit self, booster: Booster, view: Camera2d) -> Vec2 {
  var push = Vec2.zero()
  for key in @held { push += key.push }

  // When the keys come up, the booster coasts to a stop.
  was_pushed = replace(edit @was_pushed, push != Vec2.zero())
  if push.normalize() is some(way) { return booster.at + way * 30 }
  if was_pushed { return booster.at + booster.velocity * 0.8 }

  pointer = if @is_pressed { @pointer } else { @pointer.take() }
  if pointer is some(uv) { view.top_left + uv * view.size } else { @target else booster.at }
}

fn Stick.mode(self, distance: F32) -> Mode {
  if @is_landing and distance < drop_distance { return :land }
  if @is_pressed or @held.has(:low) { :skim } else { :cruise }
}
