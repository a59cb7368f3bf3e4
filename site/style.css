@import "stet/look";
@palette { color: #6fb1ff }

:root { --font-size: 14px; --font-heading: "Iowan Old Style", Palatino, Georgia, serif; --edge: 1.25rem; --close-up: min(16rem, 34vh) }
html, body { height: 100%; overflow: hidden; background: #06070f }

/* The sky fills the window, and everything else floats over it, each in a cell of its own. */
main {
  position: fixed;
  inset: 0;
  display: grid;
  grid-template:
    "header    header"
    "telescope clearing" 1fr
    "telescope toolbar"  / auto minmax(0, 1fr);
  column-gap: 0.75rem;
  padding: var(--edge);
  background: none;
}
.sky { position: fixed; inset: 0; z-index: -1; width: 100%; height: 100%; touch-action: none }
.sky.can-catch { cursor: grab }

/* The camera keeps the comet in this empty cell. */
.clearing { grid-area: clearing; pointer-events: none }

.no-gpu { position: fixed; inset: 40% 0 auto; text-align: center; pointer-events: none }

header {
  grid-area: header;
  text-shadow: 0 0 0.15rem #000, 0 0 0.5rem #000, 0 0 1rem #000;
  pointer-events: none;
  user-select: none;
}
h1 { margin: 0; font-size: 1.7rem; font-weight: normal; letter-spacing: 0.01em }
.caption { margin: 0.2rem 0 0; font-size: 1.05rem; line-height: 1.5rem; color: #e6ecfa }

.panel {
  display: grid;
  gap: 0.55rem;
  padding: 0.7rem;
  border: 1px solid #8fb4ff22;
  border-radius: 0.8rem;
  background: #0a0d1ae0;
  pointer-events: auto;
}
.panel .segmented { display: flex; background: #8fb4ff12 }
.panel .segmented button { flex: auto; padding-inline: 0.5rem }
.panel button[aria-pressed="true"] { background: #8fb4ff30 }

.swatch { display: inline-block; flex: none; width: 0.6rem; height: 0.6rem; border-radius: 50% }
.ice { background: #62aef5 }
.dust { background: #f0ad5c }
.rock { background: #7d7775 }
.moment { background: #ff5fb0 }
.size { background: #4ff0b0 }
.flare { background: #ffe9a8 }
.time { background: #e6ecfa }

/* The sky can still be touched in the gaps around the close-up. */
.telescope {
  grid-area: telescope;
  align-self: end;
  display: grid;
  gap: 0.75rem;
  width: 16rem;
  min-width: min-content;
  pointer-events: none;
}
.close-up {
  justify-self: center;
  width: var(--close-up);
  height: var(--close-up);
  border-radius: 50%;
  box-shadow: 0 0 0 1px #8fb4ff50, 0 0 2rem #000;
  cursor: crosshair;
  pointer-events: auto;
  touch-action: none;
}

/* In a low window the button shares the spin's row, so that the panel hides no more of the sky. */
.nudges { display: grid; gap: inherit; align-items: center }
@media (max-height: 43.7rem) {
  .nudges { grid-template-columns: auto 1fr }
  .nudges button { min-height: 0; height: 1.9rem; padding: 0 0.4rem; font-size: 0.8rem }
}

.spin { display: flex; align-items: center; gap: 0.7rem; font-weight: normal; color: var(--muted-foreground) }
.spin input { flex: 1; min-width: 0; width: 0 }

.mass-bar { display: flex; height: 0.35rem; overflow: hidden; border-radius: 1rem }
.mass { display: flex; justify-content: space-between; margin: 0; font-size: 0.8rem; line-height: 1.3 }
.mass dt { font-weight: normal; color: var(--muted-foreground) }
.mass dd { margin: 0; font-variant-numeric: tabular-nums }

.toolbar { grid-area: toolbar; display: grid; grid-template-columns: 1fr auto; place-items: end; gap: 0.5rem; pointer-events: none }
.panel.buttons { display: flex; align-items: center; gap: 0.2rem; padding: 0.45rem }

/* Where the row is too tight for them, these labels take two lines. */
.toolbar .segmented { flex: auto }
.toolbar .segmented button { line-height: 1; white-space: normal }

/* Buttons come and go as the slider moves, so its size and place mustn't depend on them. */
.panel.timeline { grid-column: 1 / -1; gap: 0; width: min(24rem, 100%); padding-block: 0.35rem }
.timeline .above { display: flex; align-items: center; gap: 0.35rem; height: 1.9rem }
.timeline .readout { margin-right: auto; line-height: 0.95rem; font-variant-numeric: tabular-nums }
.timeline button { flex: none; min-height: 0; height: 100%; padding: 0 0.5rem; font-size: 0.8rem }
.timeline input { width: 100%; margin: 0; touch-action: none }

.guide { background: #10152a }
.guide h2 { outline: none }
.guide dt { margin-top: 1rem; font-weight: 600; color: var(--foreground) }
.guide dt .swatch { margin-right: 0.5rem }
.guide dd { margin: 0.2rem 0 0; color: #bcc6de }

/* The timeline joins the buttons' row only where there's room, which depends on the font size. */
@media (min-width: 77.5rem) and (min-height: 501px) {
  .toolbar { grid-template-columns: 1fr auto auto }
  .panel.timeline { grid-column: auto; justify-self: start; width: min(100vw - 54rem, 100%) }
}

@media (max-width: 880px) {
  .toolbar { grid-template-columns: 1fr }
}

/* A caption has room for the longest, or the clearing and the sky would jump as it changed. */
@media (max-width: 50rem) {
  .caption { min-height: 2lh }
}

/* On a phone everything is smaller. While it's on its side, the telescope has the whole height. */
@media (max-width: 600px), (max-height: 500px) {
  :root { --font-size: 13px; --edge: 0.5rem; --close-up: 8.5rem }
  main {
    grid-template-areas: "telescope header" "telescope clearing" "telescope toolbar";
    column-gap: 0.5rem;
  }
  h1 { font-size: 1.05rem }
  .caption { min-height: 2lh; margin-top: 0.1rem; font-size: 0.8rem; line-height: 1rem }
  .telescope { gap: 0.5rem; width: 12.5rem }
  .panel { gap: 0.3rem; padding: 0.45rem }
  .panel .segmented button { gap: 0.25rem; padding-inline: 0.25rem }
  .mass { font-size: 0.72rem }
  .toolbar { grid-template-columns: 1fr auto; gap: 0.25rem }
  .panel.timeline { padding-block: 0.2rem }
  .panel.buttons { gap: 0; padding: 0.15rem }
  .panel.buttons button { min-width: 0; padding-inline: 0.3rem; font-size: 0.75rem }
  .panel.buttons button.icon { width: 1.7rem }
}

@media (max-width: 600px) {
  .toolbar .swatch { display: none }
}

/* On a phone that's upright, the close-up goes beside its controls. */
@media (max-width: 600px) and (min-height: 553px), (max-width: 519px) {
  :root { --close-up: min(8.5rem, 100vw - 13rem) }
  main { grid-template: "header" "clearing" 1fr "telescope" "toolbar" / minmax(0, 1fr) }
  h1 { font-size: 1.25rem }
  .caption { min-height: 3lh; font-size: 0.9rem; line-height: 1.125rem }
  .telescope { grid-template-columns: auto 1fr; align-items: end; width: min(100%, 25rem); margin-bottom: 0.25rem }
  .toolbar { justify-items: start }
  .panel.timeline { width: 100% }
}

/* A touch screen's larger type is too wide for the narrowest phones. */
@media (max-width: 359px) {
  .panel { font-size: var(--font-size) }
  .mass dt { font-size: inherit }
}
