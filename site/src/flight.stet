// A mission as it's played: in real time, with somebody at the controls and a camera following.
import ./camera { Camera }
import ./rules/autopilot { Autopilot }
import ./rules/booster { tick_seconds }
import ./rules/mission { Briefing, Mission }

// A flight opens close enough to see the sheep chew.
const opening_span: F32 = 50

pub type Flight {
  pub readonly mission: Mission,
  pub readonly camera: Camera,
  autopilot: Autopilot,
  unspent_seconds: F32 = tick_seconds / 2,
}

pub fn Flight.new(briefing: Briefing) -> Flight {
  mission = Mission(briefing)
  camera = Camera { ..Camera.on(mission), span: opening_span }
  Flight { autopilot: Autopilot(mission), mission, camera }
}

// Ticks are all the same length, however often the screen is drawn.
pub fn Flight.advance(edit self, seconds: F32) {
  @unspent_seconds += seconds
  while @unspent_seconds >= tick_seconds {
    @unspent_seconds -= tick_seconds
    @mission.step(@autopilot.steer(@mission))
  }

  @camera.glide(Camera.on(@mission), seconds)
}
