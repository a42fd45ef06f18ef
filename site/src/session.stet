// Who is flying, and how far their flight has got.
import ./atlas
import ./readout { Readout }
import ./rules/survey { MoorNumber }
import ./steering
import ./usher
import ./zoom

pub type Pilot = you | mission_control

// A flight is `unseen` until its first frame. A person's own then waits until they begin it, so
// that there's time to plan. It's `over` once the booster has touched down or veered off.
pub type Stage = unseen | waiting | flying | over

// The flight is paused while one of these is open.
pub type Booklet = help | logbook

pub var attempt = 0
pub var pilot = Pilot.mission_control
pub var stage = Stage.unseen
pub var instruments: Readout? = none
pub var booklet: Booklet? = none

pub live is_waiting = @pilot is :you and @stage is :unseen | :waiting
pub live has_controls = @pilot is :you and @stage is :flying | :over
pub live is_paused = @booklet is not none

// Sets up a new flight on this moor.
pub fn start(by: Pilot) {
  @attempt += 1
  @pilot = by
  @stage = :unseen
  @instruments = none
  steering.start_afresh()
  usher.start_afresh()
  zoom.start_afresh()
}

// What a touch of the controls does to the flight, before it can steer.
pub fn touch_controls() {
  match (@pilot, @stage) {
    (:mission_control, :flying) => take_over()
    (:mission_control, _) => start(:you)
    (:you, :waiting) => begin()
    (:you, _) => {}
  }
}

pub fn take_over() { @pilot = :you }

fn begin() { @stage = :flying }

// Each frame reports how the flight is going.
pub fn show(take readout: Readout) {
  @stage = if @is_waiting { :waiting } else if readout.is_flying { :flying } else { :over }
  @instruments = readout
}

pub fn move_on() {
  atlas.turn_to_next()
  start(@pilot)
}

pub fn fly_moor(moor: MoorNumber) {
  atlas.turn_to(moor)
  start(:you)
  @booklet = none
}

pub fn set_booklet(opened: Booklet?) {
  @booklet = opened
  steering.let_go()
}

// Left to itself, mission control tours the moors.
task tour {
  run while @pilot is :mission_control and not @is_paused and @instruments?.ending is not none

  await sleep(22s)
  move_on()
}
