// What the page knows. None of it is on the GPU, so the hall carries on if that's lost.
import ./layout { Layout }
import ./world { World, round_seconds }

pub var world = World(1)

pub fn advance(seconds: F32, layout: Layout) {
  @world.layout = layout
  @world.advance(seconds / round_seconds)
}
