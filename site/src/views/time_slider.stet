// The timeline, for going back to an earlier day.
import ../session

pub view TimeSlider() {
  // The world changes in every frame, and these far less often.
  live day = session.world.day()
  live first_day = session.world.first_day()
  live last_day = session.world.last_day()
  live is_in_past = session.world.is_in_past()
  live highlighted_day = session.world.highlighted_day()
  live readout = "Day {@day.with_commas()} · {session.world.comet_at().length().to_fixed(2)} AU"

  <section class="panel timeline" aria-label="Time">
    <div class="above">
      <span class="readout">{@readout}</span>
      if @is_in_past {
        <button class="primary" on.click={session.go_to_now()}>"Now"</button>
      }
      if @highlighted_day is some(left_on) {
        <button disabled={left_on < @first_day} on.click={session.go_to(left_on)}>
          "Watch it leave"
        </button>
      }
    </div>
    <input
      type="range"
      aria-label="Timeline"
      aria-valuetext={@readout}
      min={@first_day}
      max={@last_day}
      value={@day}
      on.input={session.go_to(value)}
    />
  </section>
}
