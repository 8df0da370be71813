// The page: it finds a GPU, and draws the table on each frame.
import browser
import gpu
import graphics
import ./legend { Legend }
import ./scene
import ./toy { Toy }

const beats_per_second: F32 = 15

var toy = Toy(:pumps)
var screen: HTMLCanvasElement? = none
var has_gpu: Bool? = none

// A browser may take its GPU away, as after a long sleep, and then have none for a while.
task find_gpu {
  loop {
    @has_gpu = await gpu.start()
    if @has_gpu == true {
      await gpu.lost()
      @has_gpu = none
    }

    await sleep(2s)
  }
}

task play {
  run while @has_gpu == true and @screen is some(canvas)

  var last_frame = await Window.next_frame()
  loop {
    now = await Window.next_frame()

    // A hidden tab gets no frames, so the gap is limited.
    seconds = F32(min(now - last_frame, 100.0) / 1000.0)
    last_frame = now
    @toy.advance(seconds, seconds * beats_per_second)
    graphics.resize_to_display(canvas)
    scene.draw(canvas, @toy, legend.layers)
  }
}

view Page() {
  <main class="dark">
    <canvas role="img" aria-label="A carved wooden table" on.mount={@screen = element}></canvas>
    <Legend/>
    if @has_gpu == false { <p class="alert" role="alert">"This page needs WebGPU."</p> }
  </main>
}
