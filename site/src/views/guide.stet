// A short guide to what's on the screen.
import widgets/dialog

pub view Guide(on.close) {
  <dialog.Dialog class="guide" aria-label="How it works" on.close={on.close()}>
    <h2>"How it works"</h2>
    <dl>
      <dt><span class="swatch rock"></span>"The comet"</dt>
      <dd>
        "A patch erupts while it's lit, warm and still has ice, and hardest just after dawn. Paint patches in the close-up, where time slows down for you. Then catch the comet in the sky, drag, and let go. Nothing thaws outside the dashed frost line."
      </dd>
      <dt><span class="swatch dust"></span>"The dust tail"</dt>
      <dd>
        "Starlight pushes fine grains harder than coarse ones, so each burst spreads into a stripe. Touch the fan, or slide across it, to light up all the dust of one moment or of one size."
      </dd>
      <dt><span class="swatch ice"></span>"The gas tail"</dt>
      <dd>
        "The solar wind carries gas straight away from the star. Sweep across the tail to stir up a gust, and watch the kink travel. Scroll or pinch to look closer."
      </dd>
    </dl>
    <footer><button class="primary" on.click={on.close()}>"Back to the sky"</button></footer>
  </dialog.Dialog>
}
