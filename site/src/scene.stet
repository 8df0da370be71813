// Draws one frame.
import browser
import graphics { Frame }
import shading { black, transparent }
import ./glass
import ./hollows
import ./marks { Mark }
import ./overlay { Layers, Overlay }
import ./toy { Toy }
import ./viewport { Viewport }
import ./wood

pub fn draw(
  canvas: HTMLCanvasElement,
  viewport: Viewport,
  toy: Toy,
  layers: Layers,
  cursor: [Mark],
) {
  // What's drawn is the toy as it is now, at the lean and the beat that it has now.
  claim before Viewport.stage(_, lean, _) { identical(lean, toy.lean()) }
  claim before hollows.draw(_, _, shown) { identical(shown, toy.chart.hollows) }
  claim before Overlay.draw_spots(shown, _, _, beat) {
    identical(shown, toy.chart.overlay) and beat == toy.beat
  }

  var frame = Frame.new(canvas)
  (width, height, strength) = (frame.width, frame.height, layers.paint_strength)
  stage = viewport.stage(toy.lean(), width)
  relief = frame.render_to_texture(width, height, transparent, format: :r16_float, (edit pass) => {
    hollows.draw(edit pass, stage, toy.chart.hollows)
  })

  spots = frame.render_to_texture(width, height, transparent, (edit pass) => {
    if layers != :beads { toy.chart.overlay.draw_spots(edit pass, stage, toy.beat) }
  })

  frame.render_to_screen(black, (edit pass) => {
    pass.camera = stage.camera
    pass.fill(fragment => wood.color_at(fragment, stage, relief, spots, strength))
    hollows.draw_pins(edit pass, stage, toy.chart.hollows)
    if layers != :beads {
      toy.chart.overlay.draw_arrows(edit pass, stage, F32(toy.beat) + toy.share, strength)
    }

    if layers != :overlay { glass.draw(edit pass, stage, toy.beads.all, toy.share) }
    if toy.ghost is some(ghost) {
      marks.draw(edit pass, stage, ghost.marks(toy.share))
      glass.draw(edit pass, stage, [ghost.bead], toy.share)
    }

    marks.draw(edit pass, stage, cursor)
  })
}
