@import "stet/look";
@palette { color: #6f86e8; buttons: ink }

:root { --font-size: 14px; --radius: 7px; color-scheme: dark; }
html, body { height: 100%; margin: 0; background: #090c1a; }

main { display: grid; grid-template: 100dvh / 320px minmax(0, 1fr); max-width: none; margin: 0; padding: 0; }

aside { display: flex; flex-direction: column; gap: 1.15rem; padding: 1.3rem 1.25rem; overflow-y: auto; background: #0d1122; border-right: 1px solid #ffffff14; }
aside p { margin: 0; }
aside .row { --gap: 0.4rem; }
h1 { margin: 0 0 0.5rem; font: italic 400 2rem/1.1 "Iowan Old Style", Palatino, Georgia, "Liberation Serif", serif; }

.scene { position: relative; overflow: hidden; }
#table { display: block; width: 100%; height: 100%; touch-action: none; }
.no-gpu { position: absolute; inset: 45% 1rem auto; text-align: center; }

@media (max-width: 720px) and (orientation: portrait) {
  main { grid-template: min(125vw, 60dvh) minmax(0, 1fr) / minmax(0, 1fr); height: 100dvh; }
  .scene { order: -1; }
  aside { border: 0; }
}
