// The controls for the sky as a whole.
import icons { Icon }
import ../highlight { Kinship }
import ../session
import ./guide { Guide }
import ./time_slider { TimeSlider }

pub view Toolbar() {
  var shows_guide = false

  <div class="toolbar">
    <TimeSlider/>
    <div class="panel buttons kinship">
      <div class="segmented" role="group" aria-label="What a touch on the fan highlights">
        for kinship in Kinship.all {
          <button
            aria-pressed={session.world.kinship == kinship}
            on.click={session.choose_kinship(kinship)}
          >
            <span class="swatch {kinship.name}"></span>
            {kinship.label}
          </button>
        }
      </div>
    </div>
    <div class="panel buttons playback">
      <button
        class="ghost icon"
        aria-label="Pause"
        data-tip="Pause"
        aria-pressed={session.is_paused}
        on.click={session.toggle_pause()}
      >
        <Icon name={if session.is_paused { icons.play } else { icons.pause }}/>
      </button>
      <button
        class="ghost icon"
        aria-label="Fast forward"
        data-tip="Fast forward"
        aria-pressed={session.is_fast}
        on.click={session.toggle_fast()}
      >
        <Icon name={icons.fast_forward}/>
      </button>
      <button
        class="ghost icon"
        aria-label="How it works"
        data-tip="How it works"
        on.click={@shows_guide = true}
      >
        <Icon name={icons.info}/>
      </button>
      if session.world.scene.flight.orbit is none {
        <button class="primary" on.click={session.throw_anywhere()}>"Throw it"</button>
      } else {
        <button on.click={session.start_over()}>"New comet"</button>
      }
    </div>
  </div>
  if @shows_guide { <Guide on.close={@shows_guide = false}/> }
}
