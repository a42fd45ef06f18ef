// Which part of the moor is on the screen.
import shading { Camera2d, Vec2, exp, mix, smoothstep, sqrt, vec2 }
import ./rules/lattice { extent }
import ./rules/mission { Mission }

// `span` is the side, in meters, of a square with the same area as the view. So a tall window shows
// as many sheep as a wide one.
pub data Camera { center: Vec2, span: F32 }

// `aspect` is the window's width over its height.
pub fn Camera.whole_moor(aspect: F32) -> Camera {
  Camera { center: extent / 2, span: max(extent.x / sqrt(aspect), extent.y * sqrt(aspect)) }
}

pub fn Camera.view(self, aspect: F32) -> Camera2d {
  size = vec2(sqrt(aspect), 1 / sqrt(aspect)) * @span
  Camera2d { top_left: @center - size / 2, size }
}

// The best view of a mission: wide from high up, and closer as the booster comes down.
pub fn Camera.on(mission: Mission) -> Camera {
  booster = mission.booster
  match mission.phase {
    :flying => Camera {
      center: booster.at + booster.velocity * 0.5 - vec2(0, 2 + booster.height * 0.2),
      span: 68 + sqrt(booster.height) * 14,
    }
    :landed => {
      // It shows the flock streaming back, and then closes in on the foot that's being scratched
      // on.
      closeness = smoothstep(5, 14, mission.seconds_since_flight())
      Camera {
        center: booster.at + vec2(0, -4).mix(vec2(1, -1.5), closeness),
        span: mix(70, 26, closeness),
      }
    }
    :ditching(_) => Camera { center: booster.at - vec2(0, 4), span: 85 + booster.height }
  }
}

pub fn Camera.glide(edit self, goal: Camera, seconds: F32) {
  self = @toward(goal, 1 - exp(-1.1 * seconds))
}

// As `amount` goes from -1 to 1, the view goes from a close-up, through this one, to the whole
// moor.
pub fn Camera.pulled_back(self, amount: F32, aspect: F32) -> Camera {
  farthest = if amount < 0 {
    Camera { ..self, span: @span * 0.4 }
  } else {
    Camera.whole_moor(aspect)
  }

  @toward(farthest, amount.abs())
}

fn Camera.toward(self, other: Camera, share: F32) -> Camera {
  Camera { center: @center.mix(other.center, share), span: mix(@span, other.span, share) }
}
