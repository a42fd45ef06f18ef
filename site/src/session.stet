// The page's state: who is flying, and what they're doing. Its task runs the flight and draws it.
import browser
import graphics
import shading { Camera2d, Vec2, vec2 }
import ./atlas
import ./device
import ./flight { Flight }
import ./hud/panels
import ./noises
import ./presses { Spot }
import ./readout { Readout }
import ./records
import ./rules/survey { MoorNumber }
import ./scene/scene { Scene }
import ./signs { Sign, signs_for }
import ./stick { Pointer, Stick, key_named }
import ./usher
import ./zoom

pub type Pilot = you | mission_control

// A flight is `unseen` until its first frame. A person's own then waits until they begin it, so
// that there's time to plan. It's `over` once the booster has touched down or veered off.
pub type Stage = unseen | waiting | flying | over

// The flight is paused while one of these is open.
pub type Booklet = help | logbook

pub var pilot = Pilot.mission_control
pub var stage = Stage.unseen
pub var instruments: Readout? = none
pub var signs = List<Sign>()
pub var booklet: Booklet? = none
pub live is_paused = @booklet is not none

pub live is_waiting = @pilot is :you and @stage is :unseen | :waiting
pub live has_controls = @pilot is :you and @stage is :flying | :over
pub live is_landing = @stick.is_landing

var screen: HTMLCanvasElement? = none

// What the last frame showed, which is what a person aims at.
var shown = Camera2d { top_left: Vec2.zero(), size: Vec2.zero() }

var stick = Stick()
var attempt = 0
var wants_siren = false
var wants_gate_shut = false
var presses_in_flight = 0

pub fn attach(canvas: HTMLCanvasElement) { @screen = canvas }

// Starts the moor afresh.
pub fn start(by: Pilot) {
  (@pilot, @stick, @instruments, @presses_in_flight) = (by, Stick(), none, 0)
  (@stage, @wants_gate_shut) = (:unseen, false)
  zoom.start_afresh()
  @attempt += 1
}

// What a touch of the controls does to the flight, before it can steer.
fn touch_controls() {
  match (@pilot, @stage) {
    (:mission_control, :flying) => take_over()
    (:mission_control, _) => start(:you)
    (:you, :waiting) => begin()
    (:you, _) => {}
  }
}

fn take_over() { @pilot = :you }

fn begin() { @stage = :flying }

// Each frame reports how the flight is going.
fn show(take readout: Readout) {
  @stage = if @is_waiting { :waiting } else if readout.is_flying { :flying } else { :over }
  @instruments = readout
}

pub fn move_on() {
  atlas.turn_to_next()
  start(@pilot)
}

pub fn fly_moor(moor: MoorNumber) {
  atlas.turn_to(moor)
  start(:you)
  @booklet = none
}

pub fn set_booklet(opened: Booklet?) {
  @booklet = opened
  @stick.let_go()
}

pub fn sound_siren() {
  @wants_siren = true
  noises.siren()
}

// Left to itself, mission control tours the moors.
task tour {
  run while @pilot is :mission_control and not @is_paused and @instruments?.ending is not none

  await sleep(22s)
  move_on()
}

task animate {
  run while device.has_gpu == true and @screen is some(canvas) and atlas.surveyed is some(found)
  restart on @attempt, atlas.number

  moor = copy atlas.number
  var flight = Flight(found.briefing, @attempt)
  fit_to_window(edit flight, canvas)
  if @pilot is :you { flight.cut_to_whole_moor() }
  var scene = Scene(flight.mission)
  var last_frame = await Window.next_frame()
  loop {
    now = await Window.next_frame()

    // A hidden tab gets no frames, so the gap is limited.
    seconds = F32(min(now - replace(edit last_frame, now), 100.0) / 1000.0)
    fit_to_window(edit flight, canvas)
    if not @is_paused {
      was_flying = flight.mission.phase is :flying
      fly(edit flight, seconds)

      // A landing is logged once, in the frame that it's made in, since the next key may start
      // another flight.
      if was_flying and flight.earned(found.par) is some(landing) { records.log(moor, landing) }
      show(Readout.of(flight, found.par))
      if not @is_waiting { scene.follow(flight.mission, seconds) }
    }

    scene.draw(canvas, flight)
    @shown = flight.view()
    @signs = signs_for(flight.mission, flight.view(), panels.window_size(), panels.areas())
  }
}

fn fit_to_window(edit flight: Flight, canvas: HTMLCanvasElement) {
  graphics.resize_to_display(canvas)
  flight.aspect = F32(canvas.width) / F32(canvas.height)
}

fn fly(edit flight: Flight, seconds: F32) {
  flight.pull_back = zoom.pull_back
  if replace(edit @wants_siren, false) { flight.sound_siren() }
  if replace(edit @wants_gate_shut, false) { flight.shut_gate() }
  if @is_waiting { flight.wait(seconds) } else { advance(edit flight, seconds) }
}

fn advance(edit flight: Flight, seconds: F32) {
  by_hand = if @pilot is :you {
    some(@stick.controls(flight.mission.booster, flight.view()))
  } else {
    none
  }

  was_dry = flight.mission.booster.height >= 0
  flight.advance(seconds, by_hand: by_hand)
  if was_dry and flight.mission.booster.height < 0 { noises.splash() }
  noises.roar(flight.mission.booster.throttle)
}

// ## Steering

fn pointer_of(event: PointerEvent) -> Pointer {
  uv = vec2(F32(event.x / max(event.width, 1.0)), F32(event.y / max(event.height, 1.0)))
  Pointer(event.id, uv, Spot.of(event), @shown)
}

pub fn press(event: PointerEvent) {
  usher.hear(event)
  if event.button != 0 or usher.half is :stray { return }

  // A double click on the moor that sets a flight up doesn't also begin it.
  if @is_waiting and usher.half is :second { return }
  if @stage is :flying { @presses_in_flight += 1 }
  touch_controls()
  if @has_controls { @stick.press(pointer_of(event)) }
}

pub fn drag(event: PointerEvent) { @stick.drag(pointer_of(event)) }

pub fn release(event: PointerEvent) {
  is_double_click = @stick.release(pointer_of(event))

  // The first of the two clicks may have been the one that started this flight.
  if is_double_click and @presses_in_flight >= 2 { set_landing(true) }
}

pub fn cancel(event: PointerEvent) { @stick.cancel(event.id) }

pub fn press_key(event: KeyEvent) {
  key = key_named(event.key.lower_ascii()) else return
  if event.ctrl or event.meta or event.alt { return }

  // When there's nothing to fly, Space goes back to pressing buttons, unless it was down already.
  if key is :low and @stage is :unseen | :over {
    if event.repeat { event.prevent_default() }
    return
  }

  // A key that was down before a flight was set up doesn't begin it.
  if not (event.repeat and @is_waiting) { touch_controls() }
  if @has_controls { @stick.press_key(event.code, key) }
  event.prevent_default()
}

pub fn release_key(event: KeyEvent) {
  if @stick.release_key(event.code) { event.prevent_default() }
}

// An order to land is only for a booster that's already in the air.
pub fn set_landing(is_landing: Bool) {
  if not @is_waiting { touch_controls() }
  if @stage is :flying { @stick.set_landing(is_landing) }
}

// Unlike an order to land, this sets up no new flight once mission control's is over.
pub fn ask_to_shut_gate() {
  if @stage is not :flying { return }
  take_over()
  @wants_gate_shut = true
}

// A key that's let go in another window is never reported.
task let_go_on_blur {
  loop {
    await Window.wait_for(["blur"])
    @stick.let_go()
  }
}
