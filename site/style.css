@import "stet/look";
@palette { color: #6f86e8; gray: cool }

:root { --font-size: 14px; --radius: 7px; --scene-width: calc(100vw - 320px); --inset-size: 32vmin; color-scheme: dark; }
html, body { height: 100%; margin: 0; background: #090c1a; }

main { display: grid; grid-template: 100dvh / 320px minmax(0, 1fr); max-width: none; margin: 0; padding: 0; }

aside { display: flex; flex-direction: column; gap: clamp(0.6rem, 5vh - 1.65rem, 1.6rem); padding: 1rem 1.25rem; overflow-y: auto; background: #0d1122; border-right: 1px solid #ffffff14; }
aside footer { margin-top: auto; }
aside p { margin: 0; }
aside .row { --gap: 0.4rem; }
h1 { margin: 0 0 0.5rem; font: italic 400 2rem/1.1 "Iowan Old Style", Palatino, Georgia, "Liberation Serif", serif; }

aside h2 { margin: 0; color: var(--muted-foreground); font-size: 0.75rem; font-weight: 600; letter-spacing: 0.08em; text-transform: uppercase; }
section { display: grid; gap: 0.45rem; }
/* These four stay on one line, even in a wide font. */
.actions { flex-wrap: nowrap; }
.actions button:not(.icon) { flex: 1 1 auto; padding-inline: 0.3rem; }
.segmented { display: flex; width: 100%; }
.segmented button { flex: 1 1 auto; padding-inline: 0.3rem; }
.levels button { padding-inline: 0.4rem; }
.levels [aria-pressed=true] { color: #0d1122; background: var(--foreground); }
.handles { display: flex; }
.handles button { width: 1.2rem; min-width: 0; height: 1.5rem; min-height: 0; padding: 0; border: 0; background: radial-gradient(circle, currentColor 0.33rem, transparent 0.38rem); box-shadow: none; }
#hint, #scale { min-height: 2lh; }
.slider { display: flex; gap: 0.8rem; align-items: center; font-weight: 400; font-variant-numeric: tabular-nums; }
.slider input { flex: 1; }

.scene { position: relative; overflow: hidden; background: #090c1a; }
#table { display: block; width: calc(100% - var(--kept-clear, 0px)); height: 100%; touch-action: none; cursor: crosshair; }
#table:focus-visible { outline-offset: -2px; }
#table.on-magnet { cursor: grab; }
figure { position: absolute; right: 0.8rem; bottom: 0.8rem; width: var(--inset-size); margin: 0; overflow: hidden; border: 1px solid #ffffff40; border-radius: 10px; background: #0d1122; box-shadow: 0 4px 30px #000a; }
figure.absent { visibility: hidden; }
figcaption { margin: 0; padding: 0.3rem; color: var(--foreground); font-size: 0.8rem; font-variant-numeric: tabular-nums; line-height: 1.25; text-align: center; }
#inset { display: block; width: 100%; height: var(--inset-size); }
dialog { width: 56rem; }
dialog .stack { display: block; columns: 22rem; column-gap: 2rem; }
dialog .stack > * { margin: 0 0 1rem; break-inside: avoid; }
dialog .stack > h2, dialog .stack > button { column-span: all; }
dialog .stack > button { display: flex; width: 100%; margin: 1rem 0 0; }
.no-gpu { position: absolute; inset: 45% 1rem auto; text-align: center; }

/* Where there's room, the slips' chart leaves the panel for the scene's right edge, above the inset. */
@media (min-width: 840px) and (min-height: 520px) and (orientation: landscape) {
  /* The square is 90% of the canvas's shorter side. If that leaves the chart too little, the canvas gives way. */
  .measuring { --kept-clear: clamp(0px, 2 * 154px - (var(--scene-width) - 90dvh), 154px); }
  .beside { --inset-size: min(0.48 * var(--scene-width), 100dvh - 14rem); --kept-clear: calc(var(--inset-size) + 1.6rem); }
  .slips { position: fixed; z-index: 1; top: 8px; right: 8px; width: 138px; }
  .beside .slips { right: 0.8rem; width: var(--inset-size); }
}

@media (min-width: 721px) and (orientation: portrait) {
  .beside { --inset-size: min(var(--scene-width) - 1.6rem, 45dvh); }
  .beside #table { height: calc(100% - var(--inset-size) - 3.2rem); }
}

@media (max-width: 720px) and (orientation: portrait) {
  main { grid-template: min(125vw, 60dvh) minmax(0, 1fr) / minmax(0, 1fr); height: 100dvh; }
  .scene { order: -1; }
  aside { border: 0; }
}
