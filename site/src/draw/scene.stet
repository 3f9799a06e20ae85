// Draws the hall, from the floor up.
import browser
import gpu { Buffer }
import graphics { Frame, Mesh, PipelineOptions, RenderPass, Texture }
import shading { Quad, Vec2, black, transparent }
import ../hand { Hand }
import ../layout { tally_ring }
import ../plans { Changes }
import ../world { World }
import ./desks
import ./floor
import ./glows { Glow }
import ./links
import ./lobbies
import ./outlines { Blob }
import ./people
import ./pointing
import ./preview
import ./surges { Orb }
import ./tally

const flat = PipelineOptions {
  blend: :premultiplied,
  depth: :ignore,
  cull: :neither,
  smooth_edges: false,
}

// What stays on the GPU from one frame to the next.
pub type Scenery { strip: Mesh<Vec2> }

pub fn Scenery.new() -> Scenery { Scenery { strip: links.strip() } }

pub fn Scenery.draw(
  self,
  canvas: HTMLCanvasElement,
  world: World,
  hands: [Hand],
  previewed: Changes,
) {
  (layout, clock, rush) = (world.layout, world.clock(), world.street.rush())
  var frame = Frame.new(canvas)
  fields = halo_fields(edit frame, world)
  frame.render_to_screen(black, (edit pass) => {
    pass.camera = layout.view
    pass.fill(pixel => floor.color_at(pixel.position_2d(), layout, rush))
    for field in fields {
      pass.fill_with_alpha(
        :premultiplied,
        pixel => outlines.color_at(
          pixel.sample(field, pixel.uv),
          pixel.position_2d(),
          clock,
          layout.pixel,
        ),
      )
    }

    @draw_links(edit pass, world)
    draw_furniture(edit pass, world)
    draw_people(edit pass, world)
    draw_surges(edit pass, world)
    draw_lights(edit pass, world, hands, previewed)
  })
}

// Each field costs a pass over the whole picture, so an empty sheet gets none.
fn halo_fields(edit frame: Frame, world: World) -> List<Texture> {
  var fields = List<Texture>()
  for sheet in world.halos.sheets {
    blobs = outlines.blobs(sheet, world)
    if not blobs.is_empty() { fields.push(halo_field(edit frame, blobs, world)) }
  }

  fields
}

// The field is smooth, so two pixels for each of the hall's units are plenty.
fn halo_field(edit frame: Frame, blobs: [Blob], world: World) -> Texture {
  (view, scale) = (world.layout.view, world.layout.scale)
  (width, height) =
    ((view.size.x * 2).to_int_clamped(1, 2048), (view.size.y * 2).to_int_clamped(1, 2048))
  frame.render_to_texture(width, height, transparent, (edit pass) => {
    pass.camera = view
    pass.draw_quads(
      Buffer.of(blobs),
      :sum,
      blob => blob.quad(scale),
      (pixel, blob) => blob.field_at(pixel.position_2d(), scale),
    )
  })
}

fn Scenery.draw_links(self, edit pass: RenderPass, world: World) {
  (layout, clock) = (world.layout, world.clock())
  pass.draw_triangles(
    @strip,
    Buffer.of(links.ribbons(world.activity)),
    flat,
    (corner, ribbon) => ribbon.vertex(corner, layout),
    (pixel, ribbon) => ribbon.color_at(pixel.uv, clock, layout.pixel),
  )
}

fn draw_furniture(edit pass: RenderPass, world: World) {
  layout = world.layout
  pass.draw_quads(
    Buffer.of([world.phase]),
    :premultiplied,
    _ => Quad.square(Vec2.zero(), tally_ring + 6),
    (pixel, phase) => tally.color_at(pixel.position_2d(), phase, layout.pixel),
  )
  pass.draw_quads(
    Buffer.of(lobbies.all(layout, world.street)),
    :premultiplied,
    lobby => lobby.quad(),
    (pixel, lobby) => lobby.color_at(pixel.position_2d(), layout),
  )
  pass.draw_quads(
    Buffer.of(desks.counters(world.activity)),
    :premultiplied,
    counter => counter.quad(layout),
    (pixel, counter) => counter.color_at(pixel.position_2d(), layout),
  )
  pass.draw_quads(
    Buffer.of(desks.lamps(world.activity, layout)),
    :premultiplied,
    lamp => Quad.square(lamp.at, 5),
    (pixel, lamp) => lamp.color_at(pixel.position_2d(), layout.pixel),
  )
}

// Those who stand lower in the picture are nearer, so they're drawn last.
fn draw_people(edit pass: RenderPass, world: World) {
  layout = world.layout
  everyone = people.callers(world.crowd) + desks.clerks(world.activity, layout, world.clock())
  pass.draw_quads(
    Buffer.of(everyone.sorted_by(person => person.at.y)),
    :premultiplied,
    person => person.quad(),
    (pixel, person) => person.color_at(pixel.position_2d(), layout.pixel),
  )
}

fn draw_surges(edit pass: RenderPass, world: World) {
  (layout, clock) = (world.layout, world.clock())
  pass.draw_quads(
    Buffer.of(world.street.surges.map(surge => Orb.of(surge, layout))),
    :premultiplied,
    orb => Quad.square(orb.at, 30),
    (pixel, orb) => orb.color_at(pixel.position_2d(), clock, layout.pixel),
  )
}

fn draw_lights(edit pass: RenderPass, world: World, hands: [Hand], previewed: Changes) {
  var lights = List<Glow>()
  for spark in world.sparks { glows.add_spark(edit lights, spark, world.layout) }
  for surge in world.street.surges {
    surges.add_swarm(edit lights, surge, world.layout, world.clock())
  }

  preview.add(edit lights, previewed, world.layout)
  for hand in hands { pointing.add(edit lights, hand, world) }
  glows.add_motes(edit lights, world.crowd, world.layout)
  pass.draw_quads(
    Buffer.of(lights),
    :premultiplied,
    glow => glow.quad(),
    (pixel, glow) => glow.color_at(pixel.position_2d()),
  )
}
