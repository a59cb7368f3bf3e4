// A short guide to what's on the screen.
import widgets/dialog

pub view Guide(on.close) {
  <dialog.Dialog class="guide" aria-label="How it works" on.close={on.close()}>
    // The focus starts here, or a small screen would open at the button at the end.
    <h2 tabindex="-1" autofocus>"How it works"</h2>
    <dl>
      <dt><span class="swatch rock"></span>"The comet"</dt>
      <dd>
        "A patch erupts while it's lit, warm and still has ice, and hardest just after dawn. Paint patches in the close-up, where time slows down for you. Then catch the comet in the sky, drag, and let go. Nothing thaws outside the dashed frost line."
      </dd>
      <dt><span class="swatch dust"></span>"The dust tail"</dt>
      <dd>
        "Starlight pushes fine grains harder than coarse ones, so each burst spreads into a stripe. Touch the fan, or slide across it, to light up all the dust of one moment or of one size."
      </dd>
      <dt><span class="swatch ice"></span>"The gas tail"</dt>
      <dd>
        "The solar wind carries gas straight away from the star. Sweep across the tail to stir up a gust, and watch the kink travel. Scroll or pinch to look closer."
      </dd>
      <dt><span class="swatch flare"></span>"An outburst"</dt>
      <dd>
        "Press “Outburst”, and every patch that's erupting blows away a tenth of its ice and dust in one instant. The dust makes a bright stripe in the fan, and the gas a knot that travels down the blue tail. A patch that's dark or cold doesn't go off, so press while there are jets. If time is paused, the outburst waits for it."
      </dd>
      <dt><span class="swatch time"></span>"Going back"</dt>
      <dd>
        "Drag the timeline, or use its arrow keys, to see any of this comet's last 1,000 days as it was. Unpause to replay all that happened, or press “Now” to return to the present. Looking changes nothing, and nor does sweeping the sky. But paint, scrape, throw, change the spin or press “Outburst” in the past, and that moment becomes the present: everything after it is gone. A new comet starts a new timeline."
      </dd>
      <dt><span class="swatch moment"></span>"Where a stripe came from"</dt>
      <dd>
        "Touch the fan with “Same moment”, and the close-up marks the patches that shed that day's dust, more strongly where they shed more. “Watch it leave” goes back to that day, if it's still on the timeline. Unpause, and see the dust spread into its stripe."
      </dd>
    </dl>
    <footer><button class="primary" on.click={on.close()}>"Back to the sky"</button></footer>
  </dialog.Dialog>
}
