// The canvas, and the loop that ticks the game and draws it.
import browser
import gpu
import graphics
import ./scene/scene { Scene }
import ./session

const ticks_per_second = 2.4

var screen: HTMLCanvasElement? = none
var has_gpu: Bool? = none

// A browser may take its GPU away, as after a long sleep, and then have none for a while.
task find_gpu {
  loop {
    @has_gpu = await gpu.start()
    if @has_gpu == true {
      await gpu.lost()
      @has_gpu = none
    }

    await sleep(2s)
  }
}

task play {
  run while @has_gpu == true and @screen is some(canvas)

  var picture = Scene(session.game)
  var last_frame = await Window.next_frame(), phase = 0.0
  loop {
    now = await Window.next_frame()

    // A hidden tab gets no frames, so the gap is limited.
    seconds = min((now - last_frame) / 1000.0, 0.25)
    last_frame = now
    phase += seconds * ticks_per_second
    while phase >= 1.0 {
      session.tick()
      phase -= 1.0
    }

    graphics.resize_to_display(canvas)
    picture.advance(session.game, F32(seconds))
    picture.draw(canvas, session.game, F32(phase))
  }
}

pub view Stage() {
  <div class="stage">
    <canvas
      role="img"
      aria-label="A barn with a heap of eggs, a floor for belts and packers, and a board of possible totals."
      on.mount={@screen = element}
    ></canvas>
    if @has_gpu == false {
      <p class="alert">"This page needs a browser with WebGPU."</p>
    }
  </div>
}
