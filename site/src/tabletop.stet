// The canvas. It draws the toy on each frame, and follows the pointer.
import browser
import gpu
import graphics
import extra/gestures { Motion }
import extra/zoomable/buttons { Buttons }
import ./bench
import ./legend
import ./scene
import ./viewport { Viewport, most_zoom }

var screen: HTMLCanvasElement? = none
var has_gpu: Bool? = none
var viewport = Viewport {}
var pointers = gestures.Pointers.new()

// A browser may take its GPU away, as after a long sleep, and then have none for a while.
task find_gpu {
  loop {
    @has_gpu = await gpu.start()
    if @has_gpu == true {
      await gpu.lost()
      @has_gpu = none
    }

    await sleep(2s)
  }
}

task play {
  run while @has_gpu == true and @screen is some(canvas)

  var last_frame = await Window.next_frame()
  loop {
    now = await Window.next_frame()

    // A hidden tab gets no frames, so the gap is limited.
    bench.advance(F32(min(now - last_frame, 100.0) / 1000.0))
    last_frame = now
    graphics.resize_to_display(canvas)
    @viewport.width = F64(max(canvas.client_width, 1))
    @viewport.height = F64(max(canvas.client_height, 1))
    scene.draw(canvas, @viewport, bench.toy, legend.layers)
  }
}

fn zoom_by(scale: F64) {
  @viewport.follow(Motion { x: @viewport.width / 2.0, y: @viewport.height / 2.0, scale })
}

pub view Tabletop() {
  <div class="tabletop">
    <canvas
      role="img"
      aria-label="A rocking wooden table, with glass beads rolling through its grooves and pockets"
      tabindex="0"
      on.mount={@screen = element}
      on.pointerdown={@pointers.press(event)}
      on.pointermove={if @pointers.move(event) is some(motion) { @viewport.follow(motion) }}
      on.pointerup={@pointers.lift(event)}
      on.pointercancel={@pointers.cancel(event)}
      on.wheel.prevent={@viewport.follow(gestures.wheel(event, always_zooms: true))}
      on.keydown={
        if gestures.key(event, @viewport.width, @viewport.height) is some(motion) {
          @viewport.follow(motion)
        }
      }
    ></canvas>
    <div class="zoom">
      <Buttons
        can_zoom_in={@viewport.zoom.scale < most_zoom}
        can_zoom_out={@viewport.zoom.scale > 1.0}
        on.zoom={zoom_by(value)}
      />
    </div>
    if @has_gpu == false { <p class="alert" role="alert">"This page needs WebGPU."</p> }
  </div>
}
