// The page: it steps a mission 60 times a second, and draws it on each frame.
import browser
import gpu
import graphics
import worker
import ./flight { Flight }
import ./rules/survey { survey }
import ./scene/scene { Scene }

var screen: HTMLCanvasElement? = none
var has_gpu: Bool? = none

// A browser may take its GPU away, as after a long sleep, and then have none for a while.
task find_gpu {
  loop {
    @has_gpu = await gpu.start()
    if @has_gpu == true {
      await gpu.lost()
      @has_gpu = none
    }

    await sleep(2s)
  }
}

task animate {
  run while @has_gpu == true and @screen is some(canvas)

  found = await worker.run(() => survey(1)) else return
  var flight = Flight(found.briefing)
  var scene = Scene(flight.mission)
  var last_frame = await Window.next_frame()
  loop {
    now = await Window.next_frame()

    // A hidden tab gets no frames, so the gap is limited.
    seconds = F32(min(now - last_frame, 100.0) / 1000.0)
    last_frame = now
    flight.advance(seconds)
    scene.follow(flight.mission, seconds)
    graphics.resize_to_display(canvas)
    aspect = F32(canvas.width) / F32(canvas.height)
    scene.draw(canvas, flight.mission, flight.camera.view(aspect))
  }
}

view Page() {
  <main>
    <canvas role="img" aria-label="A frosty moor at dawn" on.mount={@screen = element}></canvas>
    if @has_gpu == false { <p>"This page needs WebGPU."</p> }
  </main>
}
