// Draws one frame.
import browser
import graphics { Frame }
import shading { Camera2d, black, transparent, vec2 }
import ./glass
import ./hollows
import ./overlay { Layers }
import ./stage { Stage, table_size }
import ./toy { Toy }
import ./wood

pub fn draw(canvas: HTMLCanvasElement, toy: Toy, layers: Layers) {
  var frame = Frame.new(canvas)
  (width, height, strength) = (frame.width, frame.height, layers.paint_strength)
  pixels = vec2(F32(width), F32(height))
  pixel = max(table_size.x / pixels.x, table_size.y / pixels.y)
  camera = Camera2d { top_left: pixels * (pixel * -0.5), size: pixels * pixel }
  stage = Stage { camera, pixel, lean: toy.lean() }
  relief = frame.render_to_texture(width, height, transparent, format: :r16_float, (edit pass) => {
    hollows.draw(edit pass, stage, toy.hollows)
  })

  spots = frame.render_to_texture(width, height, transparent, (edit pass) => {
    if layers != :beads { toy.overlay.draw_spots(edit pass, stage, toy.beat) }
  })

  frame.render_to_screen(black, (edit pass) => {
    pass.camera = stage.camera
    pass.fill(fragment => wood.color_at(fragment, stage, relief, spots, strength))
    if layers != :beads {
      toy.overlay.draw_arrows(edit pass, stage, F32(toy.beat) + toy.share, strength)
    }

    if layers != :overlay { glass.draw(edit pass, stage, toy.beads.all, toy.share) }
  })
}
