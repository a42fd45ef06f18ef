// The page: a canvas that fills the window, with the instruments floating over it.
import browser
import icons { Icon }
import widgets/dialog
import ./atlas
import ./device
import ./flight { Flight }
import ./frames
import ./hud/booklet
import ./hud/commands { Actions, Toolbar }
import ./hud/instruments { Instruments }
import ./hud/signposts { Signposts }
import ./hud/verdict { Verdict }
import ./hud/welcome { Welcome }
import ./readout { Readout }
import ./records
import ./rules/field { Field }
import ./rules/flock { Flock }
import ./rules/survey { Survey }
import ./session
import ./steering
import ./stick { Stick }
import ./usher
import ./zoom

// Nothing on the page can move a sheep, except by a tick that has to give a reason.
claim never uses Flock.walk except [Field.step]

// Nor can anything write in the logbook, except for a landing that a person has flown.
claim before records.log(_, landing) { Flight.earned returned some(landing) }
claim never uses Storage.set except [records.log]

// The farmer's gate is shut only on request.
claim never uses Field.shut_gate except [Flight.shut_gate]

// A landing is ordered only by its key or button, or as a press on the moor is let go.
claim never uses Stick.set_landing except [commands.obey, usher.release_moor]

// Any other dialog would keep its presses from the usher, and so have dead buttons.
claim never uses dialog.Dialog except [booklet.BookletDialog]

view Page() {
  <main
    class="dark"
    on.mount={usher.watch_clicks(element)}
    on.keydown={commands.hear(event)}
    on.keyup={steering.release_key(event)}
  >
    <canvas
      role="img"
      aria-label="A rocket booster over a frosty moor that's covered in sheep"
      on.mount={frames.attach(element)}
      on.pointerdown={usher.press_moor(event)}
      on.pointermove={steering.drag(event)}
      on.pointerup={usher.release_moor(event)}
      on.pointercancel={usher.cancel_on_moor(event)}
      on.wheel.prevent={zoom.turn_wheel(event)}
    ></canvas>
    <div class="hud" on.pointerdown={usher.hear(event)}>
      if device.has_gpu == false {
        <p class="panel">"This page needs WebGPU."</p>
      } else if atlas.surveyed is some(found) and session.instruments is some(reading) {
        <Cockpit found={found} reading={reading}/>
      } else {
        <p class="panel">"Counting sheep…"</p>
      }
      if device.has_gpu == true { <Toolbar/> }
    </div>
  </main>
}

view Cockpit(found: Survey, reading: Readout) {
  <Signposts signs={frames.signs}/>
  <div class="panel flight">
    <h2>"{atlas.name} " <small>"No. {atlas.number}"</small></h2>
    <Instruments readout={reading} full_tank={found.briefing.seconds_of_fuel}/>
    if records.trouble is some(trouble) { <p class="trouble" role="alert">{trouble}</p> }
  </div>
  if session.pilot is :mission_control {
    <Welcome/>
  } else if reading.ending is some(ending) {
    <Verdict ending={ending} readout={reading} par={found.par}/>
  }
  <div class="panel radio nerves-{reading.nerves.name}">
    <Icon name={icons.headset}/>
    <p role="status">{reading.remark}</p>
  </div>
  if reading.is_flying and session.pilot is :you { <Actions is_gate_open={reading.gate is :open}/> }
}
