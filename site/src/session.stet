// The page's state: who is flying, and what they're doing. Its task runs the flight and draws it.
import browser
import gpu
import graphics
import shading { Vec2, vec2 }
import ./atlas
import ./flight { Flight }
import ./noises
import ./readout { Readout }
import ./scene/scene { Scene }
import ./stick { Stick, key_named }

pub type Pilot = you | mission_control

pub var has_gpu: Bool? = none
pub var pilot = Pilot.mission_control
pub var instruments: Readout? = none
pub var is_paused = false
pub live is_landing = @stick.is_landing

var screen: HTMLCanvasElement? = none
var stick = Stick()
var attempt = 0
var pull_back: F32 = 0
var wants_siren = false
var presses_in_flight = 0
live is_flying = @instruments?.is_flying == true

pub fn attach(canvas: HTMLCanvasElement) { @screen = canvas }

// Starts the moor afresh.
pub fn start(by: Pilot) {
  (@pilot, @stick, @instruments, @presses_in_flight) = (by, Stick(), none, 0)
  @attempt += 1
}

pub fn move_on() {
  atlas.turn_page()
  start(@pilot)
}

pub fn set_paused(pauses: Bool) {
  @is_paused = pauses
  @stick.let_go()
}

pub fn sound_siren() {
  @wants_siren = true
  noises.siren()
}

pub fn toggle_overview() {
  @pull_back = if @pull_back > 0.5 { 0 } else { 1 }
}

// It's four steps in to a close-up, and four out to the whole moor.
pub fn zoom_out(steps: F32) { @pull_back = (@pull_back + steps / 4).clamp(-1, 1) }

pub fn turn_wheel(wheel: PointerEvent) { zoom_out(F32(wheel.dy) / 175) }

// Left to itself, mission control tours the moors.
task tour {
  run while @pilot is :mission_control and not @is_paused and @instruments?.ending is not none

  await sleep(22s)
  move_on()
}

// A browser may take its GPU away, as after a long sleep, and then have none for a while.
task find_gpu {
  loop {
    @has_gpu = await gpu.start()
    if @has_gpu == true {
      await gpu.lost()
      @has_gpu = none
      start(@pilot)
    }

    await sleep(2s)
  }
}

task animate {
  run while @has_gpu == true and @screen is some(canvas) and atlas.surveyed is some(found)
  restart on @attempt, atlas.number

  var flight = Flight(found.briefing, @attempt)
  fit_to_window(edit flight, canvas)
  if @pilot is :you { flight.cut_to_whole_moor() }
  var scene = Scene(flight.mission)
  var last_frame = await Window.next_frame()
  loop {
    now = await Window.next_frame()

    // A hidden tab gets no frames, so the gap is limited.
    seconds = F32(min(now - replace(edit last_frame, now), 100.0) / 1000.0)
    fit_to_window(edit flight, canvas)
    if not @is_paused {
      fly(edit flight, seconds)
      scene.follow(flight.mission, seconds)
    }

    scene.draw(canvas, flight)
  }
}

fn fit_to_window(edit flight: Flight, canvas: HTMLCanvasElement) {
  graphics.resize_to_display(canvas)
  flight.aspect = F32(canvas.width) / F32(canvas.height)
}

fn fly(edit flight: Flight, seconds: F32) {
  flight.pull_back = @pull_back
  if replace(edit @wants_siren, false) { flight.sound_siren() }
  by_hand = if @pilot is :you {
    some(@stick.controls(flight.mission.booster, flight.view()))
  } else {
    none
  }

  was_dry = flight.mission.booster.height >= 0
  flight.advance(seconds, by_hand: by_hand)
  if was_dry and flight.mission.booster.height < 0 { noises.splash() }
  noises.roar(flight.mission.booster.throttle)
  @instruments = Readout.of(flight)
}

// ## Steering

fn uv_of(event: PointerEvent) -> Vec2 {
  vec2(F32(event.x / max(event.width, 1.0)), F32(event.y / max(event.height, 1.0)))
}

pub fn press(event: PointerEvent) {
  if event.button != 0 { return }
  if @is_flying { @presses_in_flight += 1 }
  take_over()
  @stick.press(event.id, uv_of(event))
}

pub fn drag(event: PointerEvent) { @stick.drag(event.id, uv_of(event)) }

pub fn release(event: PointerEvent) { @stick.release(event.id) }

// The first of the two clicks may have been the one that started this flight.
pub fn double_click() {
  if @presses_in_flight >= 2 { set_landing(true) }
}

pub fn press_key(event: KeyEvent) {
  key = key_named(event.key.lower_ascii()) else return
  if event.ctrl or event.meta or event.alt { return }

  // When there's nothing to fly, Space goes back to pressing buttons, unless it was down already.
  if key is :low and not @is_flying {
    if event.repeat { event.prevent_default() }
    return
  }

  take_over()
  @stick.press_key(event.code, key)
  event.prevent_default()
}

pub fn release_key(event: KeyEvent) {
  if @stick.release_key(event.code) { event.prevent_default() }
}

// An order to land is only for a booster that's already in the air.
pub fn set_landing(is_landing: Bool) {
  if @is_flying { @stick.set_landing(is_landing) }
  take_over()
}

// A touch takes the controls in midair, or starts a new flight if mission control's is over.
fn take_over() {
  if @pilot is :mission_control and @instruments?.is_flying == false { start(:you) }
  @pilot = :you
}

// A key that's let go in another window is never reported.
task let_go_on_blur {
  loop {
    await Window.wait_for(["blur"])
    @stick.let_go()
  }
}
