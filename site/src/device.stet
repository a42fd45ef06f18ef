// Finds the GPU, and starts the moor again if it's lost.
import gpu
import ./session

// It's none until the browser has answered.
pub var has_gpu: Bool? = none

// A browser may take its GPU away, as after a long sleep, and then have none for a while.
task find_gpu {
  loop {
    @has_gpu = await gpu.start()
    if @has_gpu == true {
      await gpu.lost()
      @has_gpu = none
      session.start(session.pilot)
    }

    await sleep(2s)
  }
}
