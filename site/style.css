@import "stet/look";
@palette { color: #6fb1ff }

:root { --font-size: 14px; --font-heading: "Iowan Old Style", Palatino, Georgia, serif }
html, body { height: 100%; overflow: hidden; background: #06070f }

.sky { position: fixed; inset: 0; width: 100%; height: 100%; touch-action: none }
.no-gpu { position: fixed; top: 45%; width: 100%; text-align: center }

header {
  position: fixed;
  inset: 1.1rem 1.5rem auto;
  text-shadow: 0 0 0.3rem #000, 0 0 1rem #000;
  pointer-events: none;
  user-select: none;
}
h1 { margin: 0; font-size: 1.7rem; font-weight: normal; letter-spacing: 0.01em }
.caption { margin: 0.2rem 0 0; font-size: 1.05rem; color: #dbe4f7 }

.telescope { position: fixed; left: 1.25rem; bottom: 1.25rem; width: 16rem }
.close-up {
  display: block;
  width: min(100%, 34vh);
  margin-inline: auto;
  aspect-ratio: 1;
  border-radius: 50%;
  box-shadow: 0 0 0 1px #8fb4ff50, 0 0 2rem #000;
  cursor: crosshair;
  touch-action: none;
}

.panel {
  display: grid;
  gap: 0.55rem;
  margin-top: 0.75rem;
  padding: 0.7rem;
  border: 1px solid #8fb4ff22;
  border-radius: 0.8rem;
  background: #0a0d1ac8;
  backdrop-filter: blur(8px);
}
.panel .segmented { display: flex }
.panel .segmented button { flex: 1; padding-inline: 0.4rem }

.ice { background: #62aef5 }
.dust { background: #f0ad5c }
.rock { background: #7d7775 }
.moment { background: #ff5fb0 }
.size { background: #4ff0b0 }
.swatch { width: 0.6rem; height: 0.6rem; border-radius: 50% }

.spin { display: flex; align-items: center; gap: 0.7rem; font-weight: normal; color: var(--muted-foreground) }
.spin input { flex: 1; min-width: 0 }

.mass-bar { display: flex; height: 0.35rem; overflow: hidden; border-radius: 1rem }
.mass { display: flex; justify-content: space-between; margin: 0; font-size: 0.8rem; line-height: 1.3 }
.mass dt { font-weight: normal; color: var(--muted-foreground) }
.mass dd { margin: 0; font-variant-numeric: tabular-nums }

.sky.can-catch { cursor: grab }

.toolbar { position: fixed; right: 1.25rem; bottom: 1.25rem; display: flex; gap: 0.6rem }
.panel.buttons { display: flex; align-items: center; gap: 0.3rem; padding: 0.45rem }
