// What can be done with one key or one button, and the help that lists it.
import icons { Drawing, Icon }
import widgets/shortcuts { Command, Listener }
import widgets/tooltips { Tooltips }
import ../noises
import ../rules/rosettes { drove }
import ../session
import ../steering
import ../zoom
import ./booklet { BookletDialog }
import ./logbook_dialog { LogbookDialog }

pub table Order | label: Str                 | hotkey: Str {
  land          | "Land, or go around"       | "l"
  siren         | "Sound the siren"          | "h"
  shut_gate     | "Shut the farmer's gate"   | "g"
  overview      | "See the whole moor"       | "m"
  zoom_in       | "Zoom in"                  | "i"
  zoom_out      | "Zoom out"                 | "o"
  retry         | "Start this moor again"    | "r"
  next          | "Skip to the next moor"    | "n"
  logbook       | "Open the logbook"         | "b"
  sound         | "Turn the sound on or off" | "v"
  help          | "How to fly"               | "?"
}

const commands = Order.all.map(id => Command { id, label: id.label, keys: id.hotkey })

var listener = Listener()

pub fn hear(event: KeyEvent) {
  if @listener.press(event, commands) is some(order) {
    if not event.repeat { obey(order) }
  } else {
    steering.press_key(event)
  }
}

fn obey(order: Order) {
  match order {
    :land => steering.set_landing(not steering.is_landing)
    :siren => steering.sound_siren()
    :shut_gate => steering.ask_to_shut_gate()
    :overview => zoom.toggle_overview()
    :zoom_in => zoom.step_out(-1)
    :zoom_out => zoom.step_out(1)
    :retry => session.start(:you)
    :next => session.move_on()
    :sound => noises.toggle()
    :logbook => session.set_booklet(:logbook)
    :help => session.set_booklet(:help)
  }
}

pub view Toolbar() {
  <div class="panel toolbar">
    <Tool order={:overview} icon={icons.map}/>
    <Tool order={:retry} icon={icons.rotate_ccw}/>
    <Tool order={:next} icon={icons.skip_forward}/>
    <Tool order={:logbook} icon={icons.book_open}/>
    <Tool order={:sound} icon={if noises.is_on { icons.volume_2 } else { icons.volume_x }}/>
    <Tool order={:help} icon={icons.info}/>
  </div>
  <Tooltips/>
  if session.booklet == :help { <HelpDialog/> }
  if session.booklet == :logbook { <LogbookDialog/> }
}

view Tool(order: Order, icon: Drawing) {
  <button
    class="ghost icon"
    aria-label={order.label}
    data-tip={order.label}
    data-tip-keys={order.hotkey.upper_ascii()}
    on.click={obey(order)}
  >
    <Icon name={icon}/>
  </button>
}

pub view Actions(is_gate_open: Bool) {
  <div class="panel actions">
    if session.is_waiting {
      <p>"Take your time. To begin, press on the moor, steer, or press Space."</p>
    } else {
      <small>"Click to fly there. Hold to fly low, and thaw."</small>
    }
    <button on.click={obey(:siren)}><Icon name={icons.siren}/>"Siren"</button>
    <button disabled={session.is_waiting or not is_gate_open} on.click={obey(:shut_gate)}>
      "Shut gate"
    </button>
    <button class="primary" disabled={session.is_waiting} on.click={obey(:land)}>
      if steering.is_landing { "Go around" } else { "Land" }
    </button>
  </div>
}

view HelpDialog() {
  <BookletDialog aria-label="Flying" heading="How to land on a sheep farm">
    <ol>
      <li>"Click a gold ring to fly there. Only those are flat."</li>
      <li>
        "Hold to fly low, and drag a long trail of grass out of the ring. The sheep walk to its fresh end, by way of any gates."
      </li>
      <li>
        "Let go, hurry back, and double-click to land. Your own ring turns green over bare, flat ground."
      </li>
    </ol>
    <p>
      "The pink arrow marks the farmer's gate. Each sheep that walks through along it adds one to the tally, and each that walks through against it takes one away. Fly a whole flight yourself, and the landing wins rosettes:"
    </p>
    <ul>
      <li><b>"Landed"</b>", for any landing."</li>
      <li>
        <b>"Thrifty"</b>", with at least as many seconds of fuel left as mission control had."
      </li>
      <li><b>"Drover"</b>", with a tally of at least {drove} at touchdown."</li>
    </ul>
    <p>
      "Sheep wander back. To keep your tally, press G or Shut gate, from anywhere, and the farmer shuts it at no cost in fuel. Then neither sheep nor the smell of grass can get through, until you start the moor again."
    </p>
    <p>"The arrows or WASD steer too, and Space flies low. The wheel zooms."</p>
    <shortcuts.Sheet commands={commands}/>
    <button class="primary" on.click={session.set_booklet(none)}>"Carry on"</button>
  </BookletDialog>
}
