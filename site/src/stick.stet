// Turns what a person does with a pointer or the keys into the booster's controls.
import shading { Camera2d, Vec2, vec2 }
import ./presses { Lift, Press, Spot }
import ./rules/booster { Booster, Controls, Mode }
import ./rules/lattice { extent }

// A booster that's been told to land flies on until it's this near to its target.
const drop_distance: F32 = 10

pub table Key | push: Vec2 {
  north       | vec2(0, -1)
  south       | vec2(0, 1)
  west        | vec2(-1, 0)
  east        | vec2(1, 0)
  low         | vec2(0, 0)
}

pub table key_named(name: Str) -> Key? {
  "arrowup" or "w"    => :north
  "arrowdown" or "s"  => :south
  "arrowleft" or "a"  => :west
  "arrowright" or "d" => :east
  " "                 => :low
  else                => none
}

// A finger or a mouse, as one event has it. `uv` runs from (0, 0) to (1, 1) across the window, and
// `place` is the part of the moor that's showing there.
pub type Pointer { id: Int, uv: Vec2, spot: Spot, place: Vec2 }

pub fn Pointer.new(id: Int, uv: Vec2, spot: Spot, view: Camera2d) -> Pointer {
  Pointer { id, uv, spot, place: place_at(uv, view) }
}

fn place_at(uv: Vec2, view: Camera2d) -> Vec2 { view.top_left + uv * view.size }

// A pointer that's down, where it has got to, and the place that it went down on.
data Contact { id: Int, uv: Vec2, press: Press, aimed_at: Vec2 }

// The last of the `pressed` pointers steers. The place that it chose is kept as `chosen` until that
// has been read, so even a click between two frames counts.
//
// `held` goes by a key's place on the keyboard, since its name can change while it's down.
pub type Stick {
  target: Vec2? = none,
  pressed: List<Contact> = [],
  chosen: Vec2? = none,
  held: Map<Text, Key> = Map(),
  was_pushed: Bool = false,
  pub readonly is_landing: Bool = false,
}

pub fn Stick.new() -> Stick { Stick {} }

pub fn Stick.press(edit self, pointer: Pointer) {
  @pressed.retain(contact => contact.id != pointer.id)
  @pressed.push(Contact {
    id: pointer.id,
    uv: pointer.uv,
    press: Press(pointer.spot),
    aimed_at: pointer.place,
  })
}

pub fn Stick.drag(edit self, pointer: Pointer) {
  for edit contact in @pressed {
    if contact.id != pointer.id { continue }
    contact.uv = pointer.uv
    contact.press.move_to(pointer.spot)
  }
}

// It's none if that pointer wasn't down.
pub fn Stick.release(edit self, pointer: Pointer) -> Lift? {
  index = @pressed.find_where(contact => contact.id == pointer.id) else return none
  contact = @pressed.remove(index)
  is_click = contact.press.is_click(pointer.spot)
  if index == @pressed.size {
    @chosen = if is_click { contact.aimed_at } else { pointer.place }
  }

  Lift { down: contact.press.down, is_click, is_alone: @pressed.is_empty() }
}

// A press that the browser has broken off chooses no place.
pub fn Stick.cancel(edit self, id: Int) { @pressed.retain(contact => contact.id != id) }

pub fn Stick.press_key(edit self, code: Str, key: Key) { @held[code] = key }

// Returns whether the key was being held.
pub fn Stick.release_key(edit self, code: Str) -> Bool { @held.swap_remove(code) is not none }

pub fn Stick.let_go(edit self) { (@pressed, @held) = ([], Map()) }

pub fn Stick.set_landing(edit self, is_landing: Bool) { @is_landing = is_landing }

pub fn Stick.controls(edit self, booster: Booster, view: Camera2d) -> Controls {
  target = @aim(booster, view).max(Vec2.zero()).min(extent)
  @target = target
  Controls { target, mode: @mode((target - booster.at).length()) }
}

fn Stick.aim(edit self, booster: Booster, view: Camera2d) -> Vec2 {
  var push = Vec2.zero()
  for key in Key.all {
    if @holds(key) { push += key.push }
  }

  // When the keys come up, the booster coasts to a stop.
  was_pushed = replace(edit @was_pushed, push != Vec2.zero())
  if push.normalize() is some(way) { return booster.at + way * 30 }
  if was_pushed { return booster.at + booster.velocity * 0.8 }

  chosen = @chosen.take()
  if @pressed.last() is some(last) { return place_at(last.uv, view) }
  chosen else @target else booster.at
}

fn Stick.mode(self, distance: F32) -> Mode {
  if @is_landing and distance < drop_distance { return :land }
  if @pressed.is_empty() and not @holds(:low) { :cruise } else { :skim }
}

fn Stick.holds(self, key: Key) -> Bool { @held.any((_, other) => other == key) }
