// The dial that shows the loop of tilts, and that a new one is drawn on. Its middle is level, and
// the table leans toward wherever the bob is.
import math { tau }
import shading { Vec2, vec2 }
import ./bench
import ./rocking { Rocking, beats_per_lap }

// In the drawing's units, a full lean is this far from the middle, and its edge a little farther.
const full_lean: F32 = 100
const half_width: F32 = 110

// The leans that have been drawn so far, while the pointer is down.
var sketch = List<Vec2>()

// The pointer that's drawing them. Any other is ignored until it lifts.
var pen: Int? = none

fn begin_sketch(event: PointerEvent) {
  if @pen is none and event.button == 0 { @pen = event.id }
  extend_sketch(event)
}

fn extend_sketch(event: PointerEvent) {
  if @pen != event.id { return }
  across = vec2(F32(event.x / max(event.width, 1.0)), F32(event.y / max(event.height, 1.0)))
  drawn = (across * 2 - 1) * (half_width / full_lean)
  lean = drawn / max(drawn.length(), 1)
  @sketch.push(lean)
  bench.hold_at(lean)
}

fn finish_sketch(event: PointerEvent) {
  if @pen != event.id { return }
  @pen = none
  if Rocking.drawn(replace(edit @sketch, [])) is some(drawn) { bench.draw_loop(drawn) }
}

fn coordinates(lean: Vec2) -> Text {
  "{(lean.x * full_lean).to_fixed(1)},{(lean.y * full_lean).to_fixed(1)}"
}

pub view Dial() {
  live tilts = bench.toy.rocking
  live bob = bench.toy.lean() * full_lean

  <svg
    class="dial"
    viewBox="-110 -110 220 220"
    role="img"
    aria-label="The loop of tilts. Drag here to draw your own."
    on.pointerdown={begin_sketch(event)}
    on.pointermove={extend_sketch(event)}
    on.pointerup={finish_sketch(event)}
    on.pointercancel={finish_sketch(event)}
  >
    <circle class="face" r="107"/>
    <circle class="guide" r="50"/>
    <path class="guide" d="M-105 0H105M-52.5 -91L52.5 91M52.5 -91L-52.5 91"/>
    if @sketch.is_empty() {
      <Loop tilts={@tilts}/>
    } else {
      <polyline class="loop" points={@sketch.map(coordinates).join(" ")}/>
    }
    <line class="needle" x2={F64(@bob.x)} y2={F64(@bob.y)}/>
    <circle class="bob" cx={F64(@bob.x)} cy={F64(@bob.y)} r="7"/>
  </svg>
}

view Loop(tilts: Rocking) {
  leans = List.filled_by(beats_per_lap, beat => tilts.lean(beat))

  <polygon class="loop" points={leans.map(coordinates).join(" ")}/>
  for k in 0..6 {
    beat = k * 12 + 5
    ahead = leans[beat + 1] - leans[beat]
    degrees = ahead.y.atan2(ahead.x) * 360 / tau
    <path
      class="arrow"
      d="M-5 -5.5L7 0L-5 5.5Z"
      transform="translate({coordinates(leans[beat])}) rotate({degrees.to_fixed(0)})"
    />
  }
}
