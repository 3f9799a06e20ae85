// Draws the hall, from the floor up.
import browser
import gpu
import graphics { Frame }
import shading { black }
import ../layout { Layout }
import ./desks
import ./floor
import ./lobbies

pub fn draw(canvas: HTMLCanvasElement, layout: Layout) {
  Frame.new(canvas).render_to_screen(black, (edit pass) => {
    pass.camera = layout.view
    pass.fill(pixel => floor.color_at(pixel.position_2d(), layout))
    pass.draw_quads(
      gpu.Buffer.of(lobbies.all(layout)),
      :premultiplied,
      lobby => lobby.quad(),
      (pixel, lobby) => lobby.color_at(pixel.position_2d(), layout),
    )
    pass.draw_quads(
      gpu.Buffer.of(desks.counters()),
      :premultiplied,
      counter => counter.quad(layout),
      (pixel, counter) => counter.color_at(pixel.position_2d(), layout),
    )
  })
}
