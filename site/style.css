@import "stet/look";
@palette { color: #6fb1ff }

:root { --font-size: 14px; --font-heading: "Iowan Old Style", Palatino, Georgia, serif }
html, body { height: 100%; overflow: hidden; background: #06070f }

.sky { position: fixed; inset: 0; width: 100%; height: 100%; touch-action: none }
.no-gpu { position: fixed; top: 45%; width: 100%; text-align: center }

.telescope { position: fixed; left: 1.25rem; bottom: 1.25rem; width: 16.5rem }
.close-up {
  display: block;
  width: 100%;
  aspect-ratio: 1;
  border-radius: 50%;
  box-shadow: 0 0 0 1px #8fb4ff50, 0 0 2rem #000;
  touch-action: none;
}
