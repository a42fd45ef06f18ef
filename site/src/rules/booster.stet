// How the booster flies. The pilot says where to go and how low, and its computer works the engine.
import shading { Vec2, clamp, smoothstep, sqrt }
import ./pasture { Percent, Sweetness, sweetest }

pub const ticks_per_second = 60
pub const tick_seconds: F32 = 1.0 / 60.0

// Heights are in meters above the sheep's backs.
pub const cruise_height: F32 = 30
pub const skim_height: F32 = 9

// The flame thaws a circle of this radius, and doesn't reach the ground from above this height.
pub const flame_radius: F32 = 6
const flame_reach: F32 = 18

const gravity: F32 = 16
const hover_throttle = 40

// Each tick burns one unit of fuel for each percent of throttle.
pub const fuel_per_second = hover_throttle * ticks_per_second

pub table Mode | top_speed: F32 {
  cruise       | 27
  skim         | 11
  land         | 8
}

pub data Controls { target: Vec2, mode: Mode }

// `lean` is the sideways acceleration that the booster gets by tilting.
pub data Booster {
  at: Vec2,
  height: F32,
  fuel: Size,
  velocity: Vec2 = Vec2.zero(),
  climb: F32 = 0,
  lean: Vec2 = Vec2.zero(),
  throttle: Percent = 0,
}

pub fn Booster.fly(edit self, controls: Controls, wind: Vec2) {
  // All thrust is paid for.
  claim @fuel == old @fuel - @throttle

  lift = gravity + (@wanted_climb(controls.mode) - @climb) * 6
  @throttle = min((lift / gravity * hover_throttle).round().to_int_clamped(0, 100), @fuel)
  @fuel -= @throttle
  @climb += (F32(@throttle) / hover_throttle - 1) * gravity * tick_seconds
  @height = max(@height + @climb * tick_seconds, 0)

  wanted_velocity = at_most((controls.target - @at) * 0.85, controls.mode.top_speed)
  @lean = @lean.mix(at_most((wanted_velocity - @velocity) * 2.6, 17), 8 * tick_seconds)
  @velocity += (@lean + wind) * tick_seconds
  @at += @velocity * tick_seconds
}

fn Booster.wanted_climb(self, mode: Mode) -> F32 {
  match mode {
    :cruise => clamp((cruise_height - @height) * 1.2, -24, 16)
    :skim => clamp((skim_height - @height) * 2, -24, 16)
    :land => -1.1 - min(@height * 1.2, sqrt(@height * 20))
  }
}

pub fn at_most(vector: Vec2, length: F32) -> Vec2 {
  vector * (length / max(vector.length(), length))
}

// The sweetest that the flame can make the grass beneath it. It's warmest just before touchdown.
pub fn Booster.warmth(self) -> Sweetness {
  nearness = smoothstep(flame_reach, skim_height + 3, @height) * (1 - @height * 0.04)
  (nearness * sweetest).to_int_clamped(0, sweetest)
}

// How long it could hover for, rounded up.
pub fn Booster.seconds_of_fuel(self) -> Int { @fuel.ceil_div(fuel_per_second) }
