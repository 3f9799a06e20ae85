// Draws the hall, from the floor up.
import browser
import gpu
import graphics { Frame }
import shading { black }
import ../world { World }
import ./desks
import ./floor
import ./lobbies
import ./people

pub fn draw(canvas: HTMLCanvasElement, world: World) {
  layout = world.layout
  Frame.new(canvas).render_to_screen(black, (edit pass) => {
    pass.camera = layout.view
    pass.fill(pixel => floor.color_at(pixel.position_2d(), layout))
    pass.draw_quads(
      gpu.Buffer.of(lobbies.all(layout)),
      :premultiplied,
      lobby => lobby.quad(),
      (pixel, lobby) => lobby.color_at(pixel.position_2d(), layout),
    )
    pass.draw_quads(
      gpu.Buffer.of(desks.counters()),
      :premultiplied,
      counter => counter.quad(layout),
      (pixel, counter) => counter.color_at(pixel.position_2d(), layout),
    )
    pass.draw_quads(
      gpu.Buffer.of(people.callers(world.crowd).sorted_by(person => person.at.y)),
      :premultiplied,
      person => person.quad(),
      (pixel, person) => person.color_at(pixel.position_2d(), layout.pixel),
    )
  })
}
