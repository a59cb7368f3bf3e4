@import "stet/look";
@palette { color: #6fb1ff }

/* ## The parts, in the standard layout

   The other layouts are at the end, with a table of which window gets each. */

:root { --font-size: 14px; --font-heading: "Iowan Old Style", Palatino, Georgia, serif; --edge: 1.25rem; --close-up: min(16rem, 34vh) }
html, body { height: 100%; overflow: hidden; background: #06070f }

/* The sky fills the window, and everything else floats over it, each in a cell of its own. */
main {
  position: fixed;
  inset: 0;
  display: grid;
  grid-template:
    "header    header"
    "telescope clearing" 1fr
    "telescope toolbar"  / auto minmax(0, 1fr);
  column-gap: 0.75rem;
  padding: var(--edge);
  background: none;
}
.sky { position: fixed; inset: 0; z-index: -1; width: 100%; height: 100%; touch-action: none }
.sky.can-catch { cursor: grab }

/* The camera keeps the comet in this empty cell. */
.clearing { grid-area: clearing; pointer-events: none }

.no-gpu { position: fixed; inset: 40% 0 auto; text-align: center; pointer-events: none }

header {
  grid-area: header;
  text-shadow: 0 0 0.15rem #000, 0 0 0.5rem #000, 0 0 1rem #000;
  pointer-events: none;
  user-select: none;
}
h1 { margin: 0; font-size: 1.7rem; font-weight: normal; letter-spacing: 0.01em }
.caption { margin: 0.2rem 0 0; font-size: 1.05rem; line-height: 1.5rem; color: #e6ecfa }

.panel {
  display: grid;
  gap: 0.55rem;
  padding: 0.7rem;
  border: 1px solid #8fb4ff22;
  border-radius: 0.8rem;
  background: #0a0d1ae0;
  pointer-events: auto;
}
.panel .segmented { display: flex; background: #8fb4ff12 }
.panel .segmented button { flex: auto; padding-inline: 0.5rem }
.panel button[aria-pressed="true"] { background: #8fb4ff30 }

.swatch { display: inline-block; flex: none; width: 0.6rem; height: 0.6rem; border-radius: 50% }
.ice { background: #62aef5 }
.dust { background: #f0ad5c }
.rock { background: #7d7775 }
.moment { background: #ff5fb0 }
.size { background: #4ff0b0 }
.flare { background: #ffe9a8 }
.time { background: #e6ecfa }

/* The sky can still be touched in the gaps around the close-up. */
.telescope {
  grid-area: telescope;
  align-self: end;
  display: grid;
  gap: 0.75rem;
  width: 16rem;
  min-width: min-content;
  pointer-events: none;
}
.close-up {
  justify-self: center;
  width: var(--close-up);
  height: var(--close-up);
  border-radius: 50%;
  box-shadow: 0 0 0 1px #8fb4ff50, 0 0 2rem #000;
  cursor: crosshair;
  pointer-events: auto;
  touch-action: none;
}

.nudges { display: grid; gap: inherit; align-items: center }
.spin { display: flex; align-items: center; gap: 0.7rem; font-weight: normal; color: var(--muted-foreground) }
.spin input { flex: 1; min-width: 0; width: 0 }

.mass-bar { display: flex; height: 0.35rem; overflow: hidden; border-radius: 1rem }
.mass { display: flex; justify-content: space-between; margin: 0; font-size: 0.8rem; line-height: 1.3 }
.mass dt { font-weight: normal; color: var(--muted-foreground) }
.mass dd { margin: 0; font-variant-numeric: tabular-nums }

/* However a layout arranges its three panels, the first column takes the spare width. */
.toolbar {
  grid-area: toolbar;
  display: grid;
  grid-template-areas: "timeline timeline" "kinship playback";
  grid-template-columns: 1fr;
  place-items: end;
  gap: 0.5rem;
  pointer-events: none;
}
.panel.kinship { grid-area: kinship }
.panel.playback { grid-area: playback }
.panel.buttons { display: flex; align-items: center; gap: 0.2rem; padding: 0.45rem }

/* Where the row is too tight for them, these labels take two lines. */
.toolbar .segmented { flex: auto }
.toolbar .segmented button { line-height: 1; white-space: normal }

/* Buttons come and go as the slider moves, so its size and place mustn't depend on them. */
.panel.timeline { grid-area: timeline; gap: 0; width: min(24rem, 100%); padding-block: 0.35rem }
.timeline .above { display: flex; align-items: center; gap: 0.35rem; height: 1.9rem }
.timeline .readout { margin-right: auto; line-height: 0.95rem; font-variant-numeric: tabular-nums }
.timeline button { flex: none; min-height: 0; height: 100%; padding: 0 0.5rem; font-size: 0.8rem }
.timeline input { width: 100%; margin: 0; touch-action: none }

.guide { background: #10152a }
.guide h2 { outline: none }
.guide dt { margin-top: 1rem; font-weight: 600; color: var(--foreground) }
.guide dt .swatch { margin-right: 0.5rem }
.guide dd { margin: 0.2rem 0 0; color: #bcc6de }

/* ## Layouts

   Layout             Width          Height         What it looks like
   Wide               from 77.5rem   from 501px     The timeline is in the buttons' row.
   Standard           from 881px     from 501px     The timeline is over the buttons' row.
   Narrow             601 to 880px   from 501px     The timeline and both panels of buttons are stacked.
   Phone on its side  from 520px     up to 500px    The telescope has the whole height.
                  or  520 to 600px   up to 552px
   Phone upright      up to 600px    from 553px     The close-up is beside its panel, under the sky.
                  or  up to 519px    any

   The controls are sized in rem. So a limit in rem follows the browser's font size, for the large
   windows that have to fit any font, and one in px is for the usual 16px. The widths that are given
   for the buttons are with a touch screen, which makes them larger. */

/* ### Wide
   The margins, the telescope, both panels of buttons and the gaps take just under 54rem. The timeline
   gets the rest, so from 77.5rem it has 23.5rem, which is nearly its usual length. */
@media (width >= 77.5rem) and (height >= 501px) {
  .toolbar { grid-template-areas: "timeline kinship playback" }
  .panel.timeline { justify-self: start; width: min(100vw - 54rem, 100%) }
}

/* ### Narrow
   The margins, the telescope and a row of both panels take about 850px, and 880px leaves a little to
   spare. With a font under 12px a window can be wide too, and it's then stacked like this. */
@media (600px < width <= 880px) and (height > 500px) {
  .toolbar { grid-template-areas: "timeline" "kinship" "playback" }
}

/* ### Phones, either way up
   Everything is smaller. 600px and 500px are round numbers, above any phone's shorter side. */
@media (width <= 600px) or (height <= 500px) {
  :root { --font-size: 13px; --edge: 0.5rem }
  main { column-gap: 0.5rem }
  .caption { margin-top: 0.1rem }
  .telescope { gap: 0.5rem }
  .panel { gap: 0.3rem; padding: 0.45rem }
  .panel .segmented button { gap: 0.25rem; padding-inline: 0.25rem }
  .mass { font-size: 0.72rem }
  .toolbar { gap: 0.25rem }
  .panel.timeline { padding-block: 0.2rem }
  .panel.buttons { gap: 0; padding: 0.15rem }
  .panel.buttons button { min-width: 0; padding-inline: 0.3rem; font-size: 0.75rem }
  .panel.buttons button.icon { width: 1.7rem }
}

/* ### Phone on its side
   At 520px the telescope leaves 296px beside it, which is about the least that the buttons can use. */
@media ((width > 519px) and (height <= 500px)) or ((519px < width <= 600px) and (height < 553px)) {
  :root { --close-up: 8.5rem }
  main { grid-template-areas: "telescope header" "telescope clearing" "telescope toolbar" }
  h1 { font-size: 1.05rem }
  .caption { min-height: 2lh; font-size: 0.8rem; line-height: 1rem }
  .telescope { width: 12.5rem }
}

/* ### Phone upright
   553px is the least height that README.md promises to fit: a small phone's, inside its browser's bars. */
@media ((width <= 600px) and (height >= 553px)) or (width <= 519px) {
  :root { --close-up: min(8.5rem, 100vw - 13rem) }
  main { grid-template: "header" "clearing" 1fr "telescope" "toolbar" / minmax(0, 1fr) }
  h1 { font-size: 1.25rem }
  .caption { min-height: 3lh; font-size: 0.9rem; line-height: 1.125rem }
  .telescope { grid-template-columns: auto 1fr; align-items: end; width: min(100%, 25rem); margin-bottom: 0.25rem }
  .toolbar { justify-items: start }
  .panel.timeline { width: 100% }
}

/* ## Tight spots

   Each of these adjusts one part in whichever layout the window has, and moves no part to another cell. */

/* In a window under 700px high at the usual font size, "Outburst" shares the spin's row, so that the
   panel hides no more of the sky. */
@media (height <= 43.7rem) {
  .nudges { grid-template-columns: auto 1fr }
  .nudges button { min-height: 0; height: 1.9rem; padding: 0 0.4rem; font-size: 0.8rem }
}

/* The longest caption is about 45rem, so with its margins it may wrap below 50rem. A caption has room
   for the longest, or the clearing and the sky would jump as it changed. Phones set their own. */
@media (600px < width <= 50rem) and (height > 500px) {
  .caption { min-height: 2lh }
}

/* On a phone that's no wider than this, the buttons' labels need the swatches' room. */
@media (width <= 600px) {
  .toolbar .swatch { display: none }
}

/* A touch screen's larger type fits a phone of 360px, but none that's narrower. */
@media (width <= 359px) {
  .panel { font-size: var(--font-size) }
  .mass dt { font-size: inherit }
}
