// Draws one frame.
import browser
import graphics { Frame }
import shading { Camera2d, Vec2, black, transparent, vec2 }
import ./glass
import ./hollows
import ./stage { Stage, table_size }
import ./toy { Toy }
import ./wood

pub fn draw(canvas: HTMLCanvasElement, toy: Toy) {
  var frame = Frame.new(canvas)
  pixels = vec2(F32(frame.width), F32(frame.height))
  pixel = max(table_size.x / pixels.x, table_size.y / pixels.y)
  camera = Camera2d { top_left: pixels * (pixel * -0.5), size: pixels * pixel }
  stage = Stage { camera, pixel, lean: toy.lean() }
  relief = frame.render_to_texture(
    frame.width,
    frame.height,
    transparent,
    format: :r16_float,
    (edit pass) => hollows.draw(edit pass, stage, toy.hollows),
  )

  frame.render_to_screen(black, (edit pass) => {
    pass.camera = stage.camera
    pass.fill(fragment => wood.color_at(fragment, stage, relief))
    glass.draw(edit pass, stage, toy.beads.all, toy.share)
  })
}
