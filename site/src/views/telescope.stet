// The close-up of the comet, with the controls for painting it, spinning it and setting it off.
import browser
import ../rules/comet { Shares }
import ../rules/nucleus { Brush }
import ../session

pub view Telescope(on.ready: HTMLCanvasElement) {
  <section class="telescope" aria-label="Telescope">
    <canvas
      class="close-up"
      role="img"
      aria-label="The comet, close up. Drag on it to paint."
      on.mount={on.ready(element)}
      on.pointerdown={session.press_close_up(event)}
      on.pointermove={session.move_over_close_up(event)}
      on.pointerup={session.lift_brush(event)}
      on.pointercancel={session.leave_close_up(event)}
      on.pointerleave={session.leave_close_up(event)}
    ></canvas>
    <div class="panel">
      <div class="segmented" role="group" aria-label="Brush">
        for brush in Brush.all {
          <button aria-pressed={session.brush == brush} on.click={session.choose_brush(brush)}>
            <span class="swatch {brush.name}"></span>
            {brush.label}
          </button>
        }
      </div>
      <div class="nudges">
        <button
          aria-pressed={session.world.scene.flight.is_primed}
          on.click={session.prime_outburst()}
        >
          "Outburst"
        </button>
        <label class="spin">
          "Spin"
          <input
            type="range"
            min="1"
            max="15"
            value={(session.world.scene.flight.spin * 10).round().to_int_clamped()}
            on.input={session.set_spin(F32(value) / 10)}
          />
        </label>
      </div>
      <MassBar shares={session.world.scene.flight.comet.shares()}/>
    </div>
  </section>
}

view MassBar(shares: Shares) {
  <div class="mass-bar" aria-hidden="true">
    <span class="rock" style.flex-grow="{shares.comet}"></span>
    <span class="ice" style.flex-grow="{shares.gas}"></span>
    <span class="dust" style.flex-grow="{shares.dust}"></span>
  </div>
  <dl class="mass" aria-label="Where the comet's mass is">
    <div><dt>"Comet"</dt><dd>{percent(shares.comet)}</dd></div>
    <div><dt>"Gas shed"</dt><dd>{percent(shares.gas)}</dd></div>
    <div><dt>"Dust shed"</dt><dd>{percent(shares.dust)}</dd></div>
  </dl>
}

fn percent(thousandths: Int) -> Text { "{thousandths / 10}.{thousandths % 10}%" }
