// Runs the flight and draws it, a frame at a time.
import browser
import graphics
import shading { Camera2d, Vec2 }
import ./atlas
import ./device
import ./flight { Flight }
import ./hud/panels
import ./noises
import ./readout { Readout }
import ./records
import ./scene/scene { Scene }
import ./session
import ./signs { Sign, signs_for }
import ./steering
import ./zoom

// What the last frame showed, which is what a person aims at.
pub var shown = Camera2d { top_left: Vec2.zero(), size: Vec2.zero() }
pub var signs = List<Sign>()

var screen: HTMLCanvasElement? = none

pub fn attach(canvas: HTMLCanvasElement) { @screen = canvas }

task animate {
  run while device.has_gpu == true and @screen is some(canvas) and atlas.surveyed is some(found)
  restart on session.attempt, atlas.number

  moor = copy atlas.number
  var flight = Flight(found.briefing, session.attempt)
  fit_to_window(edit flight, canvas)
  if session.pilot is :you { flight.cut_to_whole_moor() }
  var scene = Scene(flight.mission)
  var last_frame = await Window.next_frame()
  loop {
    now = await Window.next_frame()

    // A hidden tab gets no frames, so the gap is limited.
    seconds = F32(min(now - replace(edit last_frame, now), 100.0) / 1000.0)
    fit_to_window(edit flight, canvas)
    if not session.is_paused {
      was_flying = flight.mission.phase is :flying
      fly(edit flight, seconds)

      // A landing is logged once, in the frame that it's made in, since the next key may start
      // another flight.
      if was_flying and flight.earned(found.par) is some(landing) { records.log(moor, landing) }
      session.show(Readout.of(flight, found.par))
      if not session.is_waiting { scene.follow(flight.mission, seconds) }
    }

    scene.draw(canvas, flight)
    @shown = flight.view()
    @signs = signs_for(flight.mission, flight.view(), panels.window_size(), panels.areas())
  }
}

fn fit_to_window(edit flight: Flight, canvas: HTMLCanvasElement) {
  graphics.resize_to_display(canvas)
  flight.aspect = F32(canvas.width) / F32(canvas.height)
}

fn fly(edit flight: Flight, seconds: F32) {
  flight.pull_back = zoom.pull_back
  steering.pass_on_requests(edit flight)
  if session.is_waiting { flight.wait(seconds) } else { advance(edit flight, seconds) }
}

fn advance(edit flight: Flight, seconds: F32) {
  by_hand = steering.controls_for(flight)
  was_dry = flight.mission.booster.height >= 0
  flight.advance(seconds, by_hand: by_hand)
  if was_dry and flight.mission.booster.height < 0 { noises.splash() }
  noises.roar(flight.mission.booster.throttle)
}
