// A mission as it's played: in real time, with somebody at the controls and a camera following.
import shading { Camera2d }
import ./camera { Camera }
import ./radio { Radio }
import ./rules/autopilot { Autopilot }
import ./rules/booster { Controls, tick_seconds }
import ./rules/mission { Briefing, Mission }
import ./rules/rosettes { Landing }

// A flight opens close enough to see the sheep chew.
const opening_span: F32 = 62
const siren_seconds: F32 = 2

pub type Flight {
  pub readonly mission: Mission,
  pub readonly controls: Controls,
  pub readonly radio: Radio,

  // Whether a person has had the controls for every tick so far.
  pub readonly is_solo: Bool = true,
  camera: Camera,
  autopilot: Autopilot,
  unspent_seconds: F32 = tick_seconds / 2,

  // From 0 to 1 while the siren is sounding.
  pub readonly siren_progress: F32? = none,

  // The window's width over its height.
  pub aspect: F32 = 1.6,
  pub pull_back: F32 = 0,
}

// Mission control words things differently on each attempt.
pub fn Flight.new(briefing: Briefing, attempt: Size) -> Flight {
  mission = Mission(briefing)
  Flight {
    controls: Controls { target: mission.booster.at, mode: :cruise },
    radio: Radio(mission, attempt),
    camera: Camera { ..Camera.on(mission), span: opening_span },
    autopilot: Autopilot(mission),
    mission,
  }
}

// Ticks are all the same length, however often the screen is drawn. With no controls from a person,
// the autopilot flies.
pub fn Flight.advance(edit self, seconds: F32, by_hand: Controls? = none) {
  // Once the autopilot has flown a single tick, it's never a solo flight again.
  claim if @is_solo {
    old @is_solo and (by_hand is not none or identical(@mission, old @mission))
  }

  claim if by_hand is not none { @is_solo == old @is_solo }

  // Mission control never asks for the gate to be shut, and nobody can open it again.
  claim @mission.field.shut_at == old @mission.field.shut_at

  @unspent_seconds += seconds
  while @unspent_seconds >= tick_seconds {
    @unspent_seconds -= tick_seconds
    if by_hand is none { @is_solo = false }
    @controls = by_hand else @autopilot.steer(@mission)
    @mission.step(@controls)
  }

  @radio.watch(@mission)
  @wait(seconds)
}

// Time passes for the camera and the siren, and for nothing else.
pub fn Flight.wait(edit self, seconds: F32) {
  claim identical(self, Flight { ..old self, camera: @camera, siren_progress: @siren_progress })

  @camera.glide(Camera.on(@mission).pulled_back(@pull_back, @aspect), seconds)
  if @siren_progress is some(earlier) {
    progress = earlier + seconds / siren_seconds
    @siren_progress = if progress < 1 { progress } else { none }
  }
}

// The landing that a person has made, if they flew the whole flight.
pub fn Flight.earned(self, par: Int) -> Landing? {
  claim result == if @is_solo { Landing.of(@mission, par) } else { none }

  if not @is_solo { return none }
  Landing.of(@mission, par)
}

// The camera glides back in from there.
pub fn Flight.cut_to_whole_moor(edit self) { @camera = Camera.whole_moor(@aspect) }

pub fn Flight.sound_siren(edit self) {
  // Sirens do nothing.
  claim identical(@mission, old @mission)

  @siren_progress = 0
  @radio.speak(:siren, @mission)
}

pub fn Flight.shut_gate(edit self) { @mission.shut_gate() }

pub fn Flight.view(self) -> Camera2d { @camera.view(@aspect) }
