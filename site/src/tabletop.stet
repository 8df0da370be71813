// The canvas. It draws the toy on each frame, and follows the pointer.
import browser
import gpu
import graphics
import shading { Vec2 }
import extra/gestures { Motion }
import extra/zoomable/buttons { Buttons }
import ./bench
import ./legend
import ./marks { Mark }
import ./scene
import ./toolbox
import ./viewport { Viewport, most_zoom }

var screen: HTMLCanvasElement? = none
var has_gpu: Bool? = none
var viewport = Viewport {}
var pointers = gestures.Pointers.new()

// Where the mouse is on the canvas, while it's there.
var mouse: (F64, F64)? = none

// A browser may take its GPU away, as after a long sleep, and then have none for a while.
task find_gpu {
  loop {
    @has_gpu = await gpu.start()
    if @has_gpu == true {
      await gpu.lost()
      @has_gpu = none
    }

    await sleep(2s)
  }
}

task play {
  run while @has_gpu == true and @screen is some(canvas)

  measure(canvas)
  var last_frame = await Window.next_frame()
  loop {
    now = await Window.next_frame()

    // A hidden tab gets no frames, so the gap is limited.
    bench.advance(F32(min(now - last_frame, 100.0) / 1000.0))
    last_frame = now
    measure(canvas)

    // The overlay is about the motor's loop, so it says nothing of a table that's held by hand.
    layers = if bench.toy.hand is none { legend.layers } else { :beads }
    scene.draw(canvas, @viewport, bench.toy, layers, cursor())
  }
}

fn measure(canvas: HTMLCanvasElement) {
  graphics.resize_to_display(canvas)
  (width, height) = (Int(canvas.client_width), Int(canvas.client_height))
  (@viewport.width, @viewport.height) = (F64(max(width, 1)), F64(max(height, 1)))

  // Either the panels lie over a canvas that fills the window, or they take a good part of it.
  window = Window.size()
  @viewport.has_panels = width * 10 > window.0 * 9 and height * 10 > window.1 * 9
}

fn point_at(x: F64, y: F64) -> Vec2 { @viewport.point_at(x, y, bench.toy.lean()) }

fn cursor() -> List<Mark> {
  (x, y) = @mouse else return []
  toolbox.brush.cursor(point_at(x, y))
}

// One finger or the main button works the tool. A second finger or another button moves the view.
// Without a GPU there's no table to point at.
fn press(event: PointerEvent) {
  if @has_gpu != true { return }
  @pointers.press(event)
  if @pointers.count() == 1 and event.button == 0 {
    bench.begin_stroke(toolbox.brush, point_at(event.x, event.y))
  } else {
    bench.interrupt_stroke()
  }
}

fn move(event: PointerEvent) {
  @mouse = if event.touch { none } else { (event.x, event.y) }
  motion = @pointers.move(event) else return
  if bench.is_stroking {
    bench.move_stroke(point_at(event.x, event.y))
  } else {
    @viewport.follow(motion)
  }
}

fn lift(event: PointerEvent) {
  bench.lift_stroke(point_at(event.x, event.y), has_moved: not @pointers.lift(event))
}

fn zoom_by(scale: F64) {
  @viewport.follow(Motion { x: @viewport.width / 2.0, y: @viewport.height / 2.0, scale })
}

pub view Tabletop() {
  <div class="tabletop">
    <canvas
      role="img"
      aria-label="A rocking wooden table, with glass beads rolling through its grooves and pockets"
      tabindex="0"
      on.mount={@screen = element}
      on.pointerdown={press(event)}
      on.pointermove={move(event)}
      on.pointerup={lift(event)}
      on.pointercancel={
        @pointers.cancel(event)
        bench.interrupt_stroke()
      }
      on.pointerleave={@mouse = none}
      on.contextmenu={event.prevent_default()}
      on.wheel.prevent={@viewport.follow(gestures.wheel(event, always_zooms: true))}
      on.keydown={
        if gestures.key(event, @viewport.width, @viewport.height) is some(motion) {
          @viewport.follow(motion)
        }
      }
    ></canvas>
    <div class="zoom">
      <Buttons
        can_zoom_in={@viewport.zoom.scale < most_zoom}
        can_zoom_out={@viewport.zoom.scale > 1.0}
        on.zoom={zoom_by(value)}
      />
    </div>
    if @has_gpu == false { <p class="alert" role="alert">"This page needs WebGPU."</p> }
  </div>
}
