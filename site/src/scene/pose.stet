// Where the booster's parts are in the picture. The moor is seen from straight above, but anything
// with a height is shifted up the screen, so that a rocket looks like one and not like a dot.
import shading { Vec2, saturate, sin, smoothstep, vec2 }
import ../rules/mission { Mission }

// How far up the screen a meter of height goes.
pub const tilt: F32 = 0.6

pub const hull_length: F32 = 25
pub const hull_radius: F32 = 1.45

// How far the bottom of the hull is above the feet.
pub const leg_height: F32 = 2.6

// `height` is of the feet, above the ground. `tip` is how far the top leans from over the bottom.
// `burn` and `legs_out` run from 0 to 1.
pub data Pose { at: Vec2, height: F32, tip: Vec2, burn: F32, legs_out: F32 }

pub fn Pose.of(mission: Mission) -> Pose {
  (booster, time) = (mission.booster, mission.seconds())

  // The rules measure from the sheep's backs, so there's a last meter to settle after touchdown.
  settled = if mission.phase is :landed {
    smoothstep(-0.5, 1, mission.seconds_since_flight())
  } else {
    0
  }

  flicker = 1 + sin(time * 53) * 0.05 + sin(time * 31) * 0.05
  Pose {
    at: booster.at,
    height: booster.height + 1 - settled,
    tip: booster.lean * vec2(0.42, 0.2) * (1 - settled),
    burn: saturate(F32(booster.throttle) / 70) * flicker,
    legs_out: smoothstep(7.5, 3.5, booster.height),
  }
}

pub fn raised(at: Vec2, height: F32) -> Vec2 { at - vec2(0, height * tilt) }

// The point on the booster's axis that's this many meters above the bottom of its hull.
pub fn Pose.along(self, meters: F32) -> Vec2 {
  raised(@at, @height + leg_height + meters)
    + @tip * ((meters - max(@waterline(), 0)) / hull_length)
}

// The reverse: x is how far a point is to the right of the axis, and y is how far along it.
pub fn Pose.local(self, at: Vec2) -> Vec2 {
  (offset, meter) = (at - @along(0), @along(1) - @along(0))
  vec2(meter.cross(offset) / meter.length(), meter.dot(offset) / meter.length_squared())
}

// How far up the hull the water comes, which is negative unless it's in a pond.
pub fn Pose.waterline(self) -> F32 { -@height - leg_height }

// How brightly the flame lights a place on the ground.
pub fn Pose.firelight(self, at: Vec2) -> F32 {
  spread = 30 + @height * @height * 0.25
  @burn * 75 / spread / (1 + (at - @at).length_squared() / spread).powi(2)
}
