@import "stet/look";
@palette { color: #6fb1ff }

:root { --font-size: 14px; --font-heading: "Iowan Old Style", Palatino, Georgia, serif; --edge: 1.25rem }
html, body { height: 100%; overflow: hidden; background: #06070f }

/* The sky fills the window, and everything else floats over it. */
.sky { position: fixed; inset: 0; width: 100%; height: 100%; touch-action: none }
.sky.can-catch { cursor: grab }
.no-gpu { position: fixed; top: 40%; width: 100%; text-align: center; pointer-events: none }

header {
  position: fixed;
  inset: var(--edge) var(--edge) auto;
  text-shadow: 0 0 0.15rem #000, 0 0 0.5rem #000, 0 0 1rem #000;
  pointer-events: none;
  user-select: none;
}
h1 { margin: 0; font-size: 1.7rem; font-weight: normal; letter-spacing: 0.01em }
.caption { margin: 0.2rem 0 0; font-size: 1.05rem; color: #e6ecfa }

.panel {
  display: grid;
  gap: 0.55rem;
  padding: 0.7rem;
  border: 1px solid #8fb4ff22;
  border-radius: 0.8rem;
  background: #0a0d1ae0;
  pointer-events: auto;
}
.panel .segmented { display: flex; background: #8fb4ff12 }
.panel .segmented button { flex: auto; padding-inline: 0.5rem }
.panel button[aria-pressed="true"] { background: #8fb4ff30 }

.swatch { display: inline-block; flex: none; width: 0.6rem; height: 0.6rem; border-radius: 50% }
.ice { background: #62aef5 }
.dust { background: #f0ad5c }
.rock { background: #7d7775 }
.moment { background: #ff5fb0 }
.size { background: #4ff0b0 }
.flare { background: #ffe9a8 }
.time { background: #e6ecfa }

/* The sky can still be touched in the gaps around the close-up. */
.telescope {
  position: fixed;
  left: var(--edge);
  bottom: var(--edge);
  display: grid;
  gap: 0.75rem;
  width: 16rem;
  pointer-events: none;
}
.close-up {
  justify-self: center;
  width: min(16rem, 34vh);
  height: min(16rem, 34vh);
  border-radius: 50%;
  box-shadow: 0 0 0 1px #8fb4ff50, 0 0 2rem #000;
  cursor: crosshair;
  pointer-events: auto;
  touch-action: none;
}

/* In a low window the button shares the spin's row, so that the panel hides no more of the sky. */
.nudges { display: grid; gap: inherit; align-items: center }
@media (max-height: 699px) {
  .nudges { grid-template-columns: auto 1fr }
  .nudges button { min-height: 0; height: 1.9rem; padding: 0 0.4rem; font-size: 0.8rem }
}

.spin { display: flex; align-items: center; gap: 0.7rem; font-weight: normal; color: var(--muted-foreground) }
.spin input { flex: 1; min-width: 0; width: 0 }

.mass-bar { display: flex; height: 0.35rem; overflow: hidden; border-radius: 1rem }
.mass { display: flex; justify-content: space-between; margin: 0; font-size: 0.8rem; line-height: 1.3 }
.mass dt { font-weight: normal; color: var(--muted-foreground) }
.mass dd { margin: 0; font-variant-numeric: tabular-nums }

.toolbar { position: fixed; right: var(--edge); bottom: var(--edge); display: flex; gap: 0.5rem; pointer-events: none }
.panel.buttons { display: flex; align-items: center; gap: 0.2rem; padding: 0.45rem }

/* Buttons come and go as the slider moves, so its size and place mustn't depend on them. */
.panel.timeline { position: absolute; right: 0; bottom: calc(100% + 0.5rem); gap: 0; width: min(24rem, 100vw - 19rem); padding-block: 0.35rem }
.timeline .above { display: flex; align-items: center; gap: 0.35rem; height: 1.9rem }
.timeline .readout { margin-right: auto; line-height: 1.1; font-variant-numeric: tabular-nums }
.timeline button { flex: none; min-height: 0; height: 100%; padding: 0 0.5rem; font-size: 0.8rem }
.timeline input { width: 100%; margin: 0; touch-action: none }

.guide { background: #10152a }
.guide h2 { outline: none }
.guide dt { margin-top: 1rem; font-weight: 600; color: var(--foreground) }
.guide dt .swatch { margin-right: 0.5rem }
.guide dd { margin: 0.2rem 0 0; color: #bcc6de }

@media (min-width: 1240px) and (min-height: 501px) {
  .toolbar { left: 18rem; align-items: end }
  .panel.timeline { position: static; width: calc(100vw - 54rem); margin-right: auto }
}

@media (max-width: 880px) {
  .toolbar { flex-direction: column; align-items: end }
}

/* On a phone, the close-up goes beside its controls. */
@media (max-width: 600px), (max-height: 500px) {
  :root { --font-size: 13px; --edge: 0.5rem }
  h1 { font-size: 1.25rem }
  .caption { font-size: 0.9rem }
  .telescope { grid-template-columns: auto 1fr; align-items: end; gap: 0.5rem; width: min(100% - 1rem, 25rem) }
  .close-up { width: 8.5rem; height: 8.5rem }
  .panel { gap: 0.3rem; padding: 0.45rem }
  .panel .segmented button { gap: 0.25rem; padding-inline: 0.25rem }
  .mass { font-size: 0.72rem }
}

@media (max-width: 600px) {
  .telescope { bottom: 4.2rem }
  .toolbar { left: var(--edge); flex-direction: row; justify-content: space-between; gap: 0.25rem }
  .panel.buttons { gap: 0; padding: 0.25rem }
  .panel.buttons button { min-width: 0; padding-inline: 0.3rem; font-size: 0.75rem }
  .panel.buttons button.icon { width: 1.7rem }
  .toolbar .swatch { display: none }
}

@media (max-width: 600px) and (min-height: 501px), (max-width: 519px) {
  .telescope { bottom: 8.7rem }
  .panel.timeline { bottom: calc(100% + 0.25rem); width: 100% }
}

/* On a phone that's on its side, the timeline goes at the top, or it would hide the comet. */
@media (max-height: 500px) and (min-width: 520px) {
  header { right: 19.5rem }
  .panel.timeline { position: fixed; inset: var(--edge) var(--edge) auto auto; width: 18.5rem }
}
