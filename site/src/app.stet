// The page: it finds a GPU, and draws the table on each frame.
import browser
import gpu
import graphics
import ./hollows
import ./layout { Layout }
import ./patterns { Pattern }
import ./rocking { Motion }
import ./scene

var screen: HTMLCanvasElement? = none
var has_gpu: Bool? = none

// A browser may take its GPU away, as after a long sleep, and then have none for a while.
task find_gpu {
  loop {
    @has_gpu = await gpu.start()
    if @has_gpu == true {
      await gpu.lost()
      @has_gpu = none
    }

    await sleep(2s)
  }
}

task play {
  run while @has_gpu == true and @screen is some(canvas)

  carved = hollows.of(Layout.of(Pattern.pumps.pieces()).carving)
  loop {
    _ = await Window.next_frame()
    graphics.resize_to_display(canvas)
    scene.draw(canvas, carved, Motion.clover.rocking().lean(0))
  }
}

view Page() {
  <main>
    <canvas role="img" aria-label="A carved wooden table" on.mount={@screen = element}></canvas>
    if @has_gpu == false { <p>"This page needs WebGPU."</p> }
  </main>
}
