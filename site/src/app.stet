// The page: it moves the world on and draws it, once for each frame.
import browser
import gpu
import graphics
import page
import shading { vec2 }
import widgets/tooltips
import ./camera { Clearing }
import ./captions { caption }
import ./draw/close_up
import ./draw/sky
import ./session
import ./views/telescope { Telescope }
import ./views/toolbar { Toolbar }

// A hidden tab gets no frames, so the gap between two is limited.
const longest_frame_ms = 100.0

var has_gpu: Bool? = none
var sky_canvas: HTMLCanvasElement? = none
var close_up_canvas: HTMLCanvasElement? = none

// A browser may take its GPU away, as after a long sleep, and then have none for a while. The world
// keeps nothing there, so it carries on where it was.
task find_gpu {
  loop {
    @has_gpu = await gpu.start()
    if @has_gpu == true {
      await gpu.lost()
      @has_gpu = none
    }

    await sleep(2s)
  }
}

task play {
  run while @has_gpu == true and @sky_canvas is some(canvas) and @close_up_canvas is some(porthole)

  var last_frame = await Window.next_frame()
  loop {
    now = await Window.next_frame()
    seconds = F32(min(now - last_frame, longest_frame_ms) / 1000.0)
    session.advance(seconds, vec2(F32(canvas.client_width), F32(canvas.client_height)), clearing())
    last_frame = now

    graphics.resize_to_display(canvas)
    sky.draw(canvas, session.world)
    graphics.resize_to_display(porthole)
    close_up.draw(porthole, session.world, session.brush_at)
  }
}

fn clearing() -> Clearing? {
  box = try page.rect(".clearing")
  Clearing { top_left: vec2(F32(box.x), F32(box.y)), size: vec2(F32(box.width), F32(box.height)) }
}

view Page() {
  <main class="dark" on.mount={session.listen_for_lost_presses()}>
    <canvas
      class="sky"
      class.can-catch={session.can_catch}
      role="img"
      aria-label="A comet in orbit around a star"
      on.mount={@sky_canvas = element}
      on.pointerdown={session.press_sky(event)}
      on.pointermove={session.move_over_sky(event)}
      on.pointerup={session.lift_from_sky(event)}
      on.pointercancel={session.cancel_over_sky(event)}
      on.wheel={session.turn_wheel(event)}
      on.pointerleave={session.leave_sky()}
    ></canvas>
    <header>
      <h1>"Two Tails of a Comet"</h1>
      <p class="caption">{caption(session.world)}</p>
    </header>
    <div class="clearing"></div>
    <Telescope on.ready={@close_up_canvas = value}/>
    <Toolbar/>
    <tooltips.Tooltips/>
    if @has_gpu == false {
      <p class="no-gpu" role="alert">"This page needs a browser that has WebGPU."</p>
    }
  </main>
}
