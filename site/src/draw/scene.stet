// Draws the hall, from the floor up.
import browser
import gpu { Buffer }
import graphics { Frame, Mesh, PipelineOptions, RenderPass }
import shading { Quad, Vec2, black }
import ../world { World }
import ./desks
import ./floor
import ./links
import ./lobbies
import ./people

const flat = PipelineOptions {
  blend: :premultiplied,
  depth: :ignore,
  cull: :neither,
  smooth_edges: false,
}

// What stays on the GPU from one frame to the next.
pub type Scenery { strip: Mesh<Vec2> }

pub fn Scenery.new() -> Scenery { Scenery { strip: links.strip() } }

pub fn Scenery.draw(self, canvas: HTMLCanvasElement, world: World) {
  layout = world.layout
  Frame.new(canvas).render_to_screen(black, (edit pass) => {
    pass.camera = layout.view
    pass.fill(pixel => floor.color_at(pixel.position_2d(), layout))
    @draw_links(edit pass, world)
    draw_furniture(edit pass, world)
    draw_people(edit pass, world)
  })
}

fn Scenery.draw_links(self, edit pass: RenderPass, world: World) {
  (layout, clock) = (world.layout, world.clock())
  pass.draw_triangles(
    @strip,
    Buffer.of(links.ribbons(world.activity)),
    flat,
    (corner, ribbon) => ribbon.vertex(corner, layout),
    (pixel, ribbon) => ribbon.color_at(pixel.uv, clock, layout.pixel),
  )
}

fn draw_furniture(edit pass: RenderPass, world: World) {
  layout = world.layout
  pass.draw_quads(
    Buffer.of(lobbies.all(layout)),
    :premultiplied,
    lobby => lobby.quad(),
    (pixel, lobby) => lobby.color_at(pixel.position_2d(), layout),
  )
  pass.draw_quads(
    Buffer.of(desks.counters(world.activity)),
    :premultiplied,
    counter => counter.quad(layout),
    (pixel, counter) => counter.color_at(pixel.position_2d(), layout),
  )
  pass.draw_quads(
    Buffer.of(desks.lamps(world.activity, layout)),
    :premultiplied,
    lamp => Quad.square(lamp.at, 5),
    (pixel, lamp) => lamp.color_at(pixel.position_2d(), layout.pixel),
  )
}

// Those who stand lower in the picture are nearer, so they're drawn last.
fn draw_people(edit pass: RenderPass, world: World) {
  layout = world.layout
  everyone = people.callers(world.crowd) + desks.clerks(world.activity, layout, world.clock())
  pass.draw_quads(
    Buffer.of(everyone.sorted_by(person => person.at.y)),
    :premultiplied,
    person => person.quad(),
    (pixel, person) => person.color_at(pixel.position_2d(), layout.pixel),
  )
}
