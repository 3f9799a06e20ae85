// The page: it finds a GPU, and has the hall drawn on each frame.
import browser
import gpu
import graphics
import widgets/toasts
import widgets/tooltips
import ./draw/scene { Scenery }
import ./hand { Target }
import ./layout { Layout }
import ./planning
import ./state
import ./ui/panel { PaceButtons, Panel }
import ./ui/signs { Signs }

var screen: HTMLCanvasElement? = none
var has_gpu: Bool? = none

// A browser may take its GPU away, as after a long sleep, and then have none for a while.
task find_gpu {
  loop {
    @has_gpu = await gpu.start()
    if @has_gpu == true {
      await gpu.lost()
      @has_gpu = none
    }

    await sleep(2s)
  }
}

task play {
  run while @has_gpu == true and @screen is some(canvas)

  scenery = Scenery()
  var last_frame = await Window.next_frame()
  loop {
    now = await Window.next_frame()

    // A hidden tab gets no frames, so the gap is limited.
    seconds = F32(min(now - last_frame, 250.0) / 1000.0)
    last_frame = now
    graphics.resize_to_display(canvas)
    state.advance(seconds, Layout(F32(max(canvas.width, 1)), F32(max(canvas.height, 1))))
    scenery.draw(canvas, state.world, state.hands(), planning.changes)
  }
}

table cursor_for(target: Target) -> Literal {
  :nothing               => "over-nothing"
  :surge(_) or :queue(_) => "over-handle"
  :desk(_) or :link(_)   => "over-switch"
}

view Page() {
  <main class="dark">
    <div
      class="stage {cursor_for(state.hand.target(state.world))}"
      on.pointerdown={state.press(event)}
      on.pointermove={state.move(event)}
      on.pointerup={state.release(event)}
      on.pointercancel={state.cancel(event)}
      on.pointerleave={state.leave()}
    >
      <canvas
        role="img"
        aria-label="A round hall, with eight queues of callers around a ring of eight desks."
        on.mount={@screen = element}
      ></canvas>
      if @has_gpu == true { <Signs/> }
      if @has_gpu == false {
        <p class="alert">"This page needs a browser that has WebGPU."</p>
      }
    </div>
    <PaceButtons/>
    <Panel/>
    <tooltips.Tooltips/>
    <toasts.ToastList/>
  </main>
}
