import browser
import ./session

view Page() {
  <main on.keydown={session.set_key(event, true)} on.keyup={session.set_key(event, false)}>
    <canvas
      role="img"
      aria-label="A rocket booster over a frosty moor that's covered in sheep"
      on.mount={session.attach(element)}
      on.pointerdown={session.press(event)}
      on.pointermove={session.drag(event)}
      on.pointerup={session.release()}
      on.pointercancel={session.release()}
      on.dblclick={session.set_landing(true)}
    ></canvas>
    if session.has_gpu == false { <p>"This page needs WebGPU."</p> }
  </main>
}
