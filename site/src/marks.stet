// Thin lines of light that are drawn over the table, such as the outline of a tool.
import gpu
import graphics { RenderPass }
import shading { Rgb, Vec2, abs }
import ./stage { Stage, distance_to_line }

// It outlines all that's within `radius` of a line, so with no radius it's just that line.
pub data Mark { from: Vec2, to: Vec2, radius: F32 = 0, color: Rgb }

pub fn Mark.ring(middle: Vec2, radius: F32, color: Rgb) -> Mark {
  Mark { from: middle, to: middle, radius, color }
}

pub fn draw(edit pass: RenderPass, stage: Stage, marks: [Mark]) {
  half_width = 0.06 + stage.pixel * 0.5
  pass.draw_quads(
    gpu.Buffer.of(marks),
    :max,
    mark => stage.quad_around(mark.from, mark.to, mark.radius + half_width),
    (pixel, mark) => {
      distance = abs(distance_to_line(stage.point_under(pixel), mark.from, mark.to) - mark.radius)
      (mark.color * stage.coverage(distance - half_width)).opaque()
    },
  )
}
