// The glass that the beads are made of: its colors, and how it takes the light.
import gpu
import graphics { RenderPass }
import shading {
  Quad, Rgb, Rgba, Vec2, Vec3, abs, cos, direction, saturate, sin, smoothstep, sqrt, srgb, white,
}
import ./beads { Bead }
import ./stage { Stage }

// These go around the color wheel, so neighbors look well together.
pub table Glass | hex: u32 {
  ruby          | 0xf0243c
  coral         | 0xff6a2b
  amber         | 0xffb01f
  citrine       | 0xf3e64a
  jade          | 0x3fd964
  aqua          | 0x1fe0d0
  sapphire      | 0x2a8cff
  violet        | 0x9060ff
  rose          | 0xff55b0
}

pub fn Glass.color(self) -> Rgb { srgb(@hex) }

pub fn Glass.shifted(self, steps: Int) -> Glass {
  Glass.all[(Int(self) + steps).floor_mod(Glass.all.size)]
}

// ## Drawing

// `share` is how much of the beat has passed.
pub fn draw(edit pass: RenderPass, stage: Stage, shown: [Bead], share: F32) {
  buffer = gpu.Buffer.of(shown)
  pass.draw_quads(
    buffer,
    :premultiplied,
    bead => Quad.square(stage.project(bead.point(share)), beads.radius * 2.2 * bead.size),
    (pixel, bead) => cast_light(pixel.uv * 4.4 - 2.2, bead.color, stage),
  )
  pass.draw_quads(
    buffer,
    :alpha,
    bead => Quad.square(stage.project(bead.point(share)), beads.radius * 1.3 * bead.size),
    (pixel, bead) => {
      offset = pixel.uv * 2.6 - 1.3
      coverage = stage.coverage((offset.length() - 1.03) * beads.radius)
      shade(offset, bead, bead.point(share), stage).with_alpha(coverage)
    },
  )
}

// A bead throws a shadow, and focuses a spot of its own color in it. `offset` is in its radii.
fn cast_light(offset: Vec2, color: Rgb, stage: Stage) -> Rgba {
  distance = (offset + stage.light().xy() * 0.7).length()
  glow = smoothstep(2.2, 0.5, offset.length()) * 0.035 + smoothstep(1.2, 0.2, distance) * 0.16
  (color * glow).with_alpha(smoothstep(1.5, 0.8, distance) * 0.55)
}

fn shade(offset: Vec2, bead: Bead, point: Vec2, stage: Stage) -> Rgb {
  normal = Vec3.of(offset, sqrt(saturate(1 - offset.length_squared())))

  // The light passes through, and gathers on the side that's away from the lamp.
  gathered = smoothstep(1.05, 0.1, (offset + stage.light().xy() * 0.62).length())
  body = bead.color * (
    (0.2 + gathered * gathered * 0.6 + gathered * 0.7) * (0.45 + normal.z * 0.65)
      * (0.85 + bead.seed * 0.3)
  )

  // A pale ribbon is twisted into the glass, and turns over as the bead rolls.
  turn = bead.seed * 40 + (point.x + point.y * 0.7) * 0.9
  axis = Vec3.of(direction(turn * 0.37) * cos(turn), sin(turn))
  ribbon = smoothstep(0.24, 0.04, abs(normal.dot(axis) + offset.x * offset.y * 0.5)) * normal.z

  // The highlight is never smaller than a pixel, or it would flicker, so it's dimmed instead.
  spot = max(0.15, stage.pixel * 0.95)
  from_spot = (offset - stage.shine().xy() * 1.25).length()
  highlight = smoothstep(spot * 1.5, spot * 0.4, from_spot) * (0.16 / spot)
  rim = (1 - normal.z).powi(3) * saturate(offset.dot(stage.light().xy())) * 0.22
  body
    + bead.color.mix(white, 0.35) * (ribbon * 0.24)
    + white * (highlight + rim + gathered.powi(5) * 0.1)
}
